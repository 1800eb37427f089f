import test_tabs { css, wait }
import ../rules/campaign { play }
import ../rules/game { Game }
import ../rules/samples { game_with_one_emblem }
import ../steps { on_table, open_game }

with test_tabs

test "a new gallery has eight dark windows" {
  tab = open_game(Game())
  tab.click("Gallery")
  expect tab.count(css(".unlit")) == 8 and tab.count(css("li canvas")) == 0
}

test "a finished emblem lights a window, and its picture can be saved" {
  set_time_limit(120s)
  tab = open_game(game_with_one_emblem())
  tab.click("Gallery")
  expect tab.is_visible("You've bred 1 emblem for collectors.")
  expect tab.texts(css("li h3, li small"))
    == ["A green moon on amber", "Saffron, generation 2", "Odile, the lamplighter"]
  expect tab.texts(css(".unlit")) == ["2", "3", "4", "5", "6", "7", "8"]
  tab.click("Save a picture of Saffron")

  // The browser encodes the picture in real time, between real frames, and the test's clock doesn't
  // wait for that. Taking a screenshot does make a real frame.
  for _ in 0..200 {
    if not tab.downloads().is_empty() { break }
    tab.screenshot("saving")
    wait(200ms)
  }

  saved = tab.downloads()[0]
  expect saved.name == "Saffron.png" and saved.body[1..].starts_with("PNG")
}

fn finished_game() -> Game {
  var game = Game()
  _ = play(edit game, 8)
  game
}

test "once all eight windows are lit, a traveler arrives" {
  set_time_limit(120s)
  tab = open_game(finished_game())
  expect tab.is_visible("Request 9") and tab.is_visible("— A traveler from Cusco")
  tab.click("Gallery")
  expect tab.count(css(".unlit")) == 0
    and tab.texts(css("li h3")).last() == "An indigo swift among the stars"
}

test "starting over asks first" {
  tab = open_game(game_with_one_emblem())
  tab.click("Gallery")
  tab.click("Start over")
  tab.click("Cancel")
  expect tab.is_visible("Request 2 of 8")
  tab.click("Start over")
  tab.click("Let them all go")
  expect tab.is_visible("Request 1 of 8") and on_table(tab) == ["Selene", "Marigold"]
}
