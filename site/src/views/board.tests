import test_tabs { BrowserTab, css, role, wait }
import ../paint/pixels { expect_folded_specimen, expect_spread_specimen }
import ../rules/campaign { play }
import ../rules/collectors { regulars }
import ../rules/game { Game }
import ../rules/samples { game_with_one_emblem, sunburst }
import ../rules/wings { grow }
import ../steps { at_board, click_all, meals_on_board, saved_game, sketch_sunburst }

with test_tabs

fn offered(tab: BrowserTab, group: Str) -> List<Text> {
  tab.texts(css("[role=radiogroup][aria-label='{group}'] label"))
}

test "a new game's board offers two patterns and every tint for each pair of wings, upright" {
  tab = at_board(Game())
  expect offered(tab, "Front pattern") == ["Orb", "Moon"]
  expect offered(tab, "Back pattern") == ["Rays", "Wash"]
  for group in ["First front tint", "Second front tint", "First back tint", "Second back tint"] {
    expect offered(tab, group) == ["A", "R", "G"]
  }

  expect offered(tab, "Front lean") == ["upright"] and offered(tab, "Back lean") == ["upright"]
}

test "once Marina has come, the board offers tide in back too" {
  tab = at_board(game_with_one_emblem())
  expect offered(tab, "Front pattern") == ["Orb", "Moon"]
  expect offered(tab, "Back pattern") == ["Rays", "Wash", "Tide"]
}

test "at request 6 the board offers leans to the right only, and can sketch Pia's sail" {
  set_time_limit(120s)
  var game = Game()
  _ = play(edit game, 5)
  tab = at_board(game)
  for group in ["Front lean", "Back lean"] {
    expect offered(tab, group) == ["upright", "right", "far right"]
  }

  click_all(tab, [
    "Front pattern: sail", "First front tint: gold", "Second front tint: rose",
    "Front lean: far right", "Back pattern: tide", "First back tint: azure",
    "Second back tint: azure", "Back lean: far right", "One more azure meal", "One more gold meal",
  ])

  for _ in 0..3 { tab.click("One more rose meal") }
  expect_folded_specimen(tab, "the sketch", regulars[5].emblem.wings())
}

test "the board shows the folded picture at once, can spread the wings, and saves nothing" {
  set_time_limit(120s)
  tab = at_board(Game())
  expect tab.is_visible(role(:img, "the sketch, with wings folded"))
  sketch_sunburst(tab)
  wings = grow(sunburst().genome(), sunburst().diet)
  expect_folded_specimen(tab, "the sketch", wings)
  tab.click("Spread the sketch's wings")
  wait(3s)
  expect_spread_specimen(tab, "the sketch", wings)

  // The recipe is open, but nothing on the board is marked against it.
  expect tab.count(css(".room .shown, .room .carried, .room .pips")) == 0
  expect saved_game(tab) == Game()
}

test "a sketch has up to five meals, and stays while the player is in another room" {
  tab = at_board(Game())
  expect tab.is_disabled("One less gold meal")
  sketch_sunburst(tab)
  expect meals_on_board(tab) == ["has no azure", "3 rose", "2 gold"] and tab.is_visible("5 of 5")
  expect tab.is_disabled("One more rose meal") and tab.is_disabled("One more gold meal")
  click_all(tab, ["One less gold meal", "Pond", "Drawing board"])
  expect meals_on_board(tab) == ["has no azure", "3 rose", "1 gold"]
  expect tab.is_disabled("One more azure meal") and not tab.is_disabled("One more rose meal")
}

// The color of a pair's chip, as CSS, and the name below it.
fn chip_of(tab: BrowserTab, wing: Str) -> (Text?, List<Text>) {
  mix = "[aria-label='{wing} wings'] .mix"
  (tab.attribute(css("{mix} .chip"), "style"), tab.texts(css(mix)))
}

test "a chip shows and names each pair's color, and a meal deepens only its own pigment" {
  tab = at_board(Game())
  violet = chip_of(tab, "Front")
  expect violet == ("background-color: rgb(157, 147, 221);", ["violet"])
  expect chip_of(tab, "Back") == ("background-color: rgb(255, 224, 78);", ["yellow"])
  for _ in 0..3 { tab.click("One more gold meal") }
  expect chip_of(tab, "Back") == ("background-color: rgb(255, 185, 14);", ["amber"])
  expect chip_of(tab, "Front") == violet
}
