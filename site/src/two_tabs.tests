// What one tab may do to a game that another has moved on.
import json
import test_tabs { BrowserTab, open_tab }
import ./rules/game { Game }
import ./rules/samples { egg, game_with_moon_nymph }
import ./steps { open_game, saved_game }

with test_tabs

// Another tab saves this game, and this tab doesn't hear of it, as when it's frozen.
fn miss(tab: BrowserTab, game: Game) {
  tab.store(:unsent, "game", json.encode(game), is_heard: false)
}

test "a tab that missed a meal still asks before a new clutch displaces that nymph" {
  var game = game_with_moon_nymph()
  tab = open_game(game)
  expect game.feed(0, :gold)
  miss(tab, game)
  tab.click("Pair these two")
  expect saved_game(tab) == game
  tab.click("Pair these two")
  tab.click("Pair anyway")
  expect not saved_game(tab).has_fed_nymph()
}

test "a question that was left open doesn't cost the nymph that's fed in another tab meanwhile" {
  var game = game_with_moon_nymph()
  expect game.feed(1, :gold)
  first = open_game(game)
  first.click("Pair these two")
  second = open_tab("/")
  for control in ["Pair these two", "Pair anyway", "Feed pollen, for gold"] {
    second.click(control)
  }

  newest = saved_game(second)
  first.click("Pair anyway")
  expect saved_game(first) == newest
}
