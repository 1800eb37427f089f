import test_tabs { css }
import ../paint/pixels { expect_folded_specimen }
import ../rules/game { Game }
import ../rules/samples { game_with_moon_nymph, game_with_one_emblem, game_with_pale_winner }
import ../steps { click_all, meals_on_board, open_game, saved_game }

with test_tabs

test "a sketch of Selene has her picture, and changing it leaves her as she was" {
  set_time_limit(120s)
  tab = open_game(Game())
  tab.click("Sketch this: Selene")
  expect tab.is_focused(css("#board"))
  for choice in [
    "Front pattern: moon", "First front tint: azure", "Second front tint: rose",
    "Back pattern: rays", "First back tint: gold", "Second back tint: gold",
  ] {
    expect tab.is_checked(choice)
  }

  expect meals_on_board(tab) == ["2 azure", "2 rose", "1 gold"]
  expect_folded_specimen(tab, "the sketch", Game().book[0].wings())

  tab.click("Second front tint: azure")
  expect meals_on_board(tab) == ["2 azure", "has no rose", "1 gold"]
  expect tab.is_disabled("One more rose meal") and not tab.is_disabled("One more gold meal")
  expect saved_game(tab) == Game()
}

test "a nymph is sketched with the meals that it has had so far" {
  var game = game_with_moon_nymph()
  expect game.feed(1, :gold)
  tab = open_game(game)
  click_all(tab, ["Pond", css(".clutch li:nth-child(2) button"), "Sketch this: nymph 2"])

  expect tab.is_checked("Front pattern: orb") and tab.is_checked("Back pattern: wash")
  expect meals_on_board(tab) == ["0 azure", "has no rose", "1 gold"] and saved_game(tab) == game
}

test "an adult can be sketched where it emerged" {
  tab = open_game(game_with_pale_winner())
  click_all(tab, ["Pond", "Sketch this: Saffron"])
  expect meals_on_board(tab) == ["2 azure", "has no rose", "2 gold"]
}

test "an adult that has been released can be sketched from its window" {
  tab = open_game(game_with_one_emblem())
  click_all(tab, ["Choose Ember", "Release Saffron", "Gallery", "Sketch this: Saffron"])

  expect meals_on_board(tab) == ["2 azure", "has no rose", "3 gold"]
}
