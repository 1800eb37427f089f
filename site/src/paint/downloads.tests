// Compares a downloaded picture with the rules.
import test_tabs { BrowserTab, wait }
import ../rules/damselfly { Damselfly }
import ../rules/light { Light }
import ../rules/shape { Point }
import ./pixels { expect_folded, expect_spread }
import ./png { Png, read_png }

// Saves a damselfly's picture, and compares the file's pixels with its wings, spread and folded.
pub fn expect_download(tab: BrowserTab, fly: Damselfly) {
  tab.click("Save a picture of {fly.name}")

  // The browser encodes the picture in real time, between real frames, and the test's clock doesn't
  // wait for that. Taking a screenshot does make a real frame.
  for _ in 0..200 {
    if not tab.downloads().is_empty() { break }
    tab.screenshot("saving")
    wait(200ms)
  }

  saved = tab.downloads()[0]
  card = read_png(saved.body)
  expect saved.name == "{fly.name}.png" and (card.width, card.height) == (1800, 1200)
  expect_spread(fly.wings(), spot => color_near(card, -62.0, spot))
  expect_folded(fly.wings(), spot => color_near(card, 145.0, spot))
}

// The card is 290 high, and both hinges are 12 below its middle.
fn color_near(card: Png, hinge_x: F64, spot: Point) -> Light {
  zoom = 1200.0 / 290.0
  card.color_at(900.0 + (hinge_x + spot.x) * zoom, 600.0 + (12.0 + spot.y) * zoom)
}
