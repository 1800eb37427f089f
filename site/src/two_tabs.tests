// What one tab may do to a game that another has moved on.
import json
import test_tabs { css, open_tab }
import ./rules/game { Game }
import ./rules/samples {
  egg, game_with_moon_nymph, game_with_one_emblem, game_with_sunburst, sunburst,
}
import ./steps { at_board, click_all, keep_as, miss, open_game, saved_game, titles }

with test_tabs

test "a tab that missed a meal still asks before a new clutch displaces that nymph" {
  var game = game_with_moon_nymph()
  tab = open_game(game)
  expect game.feed(0, :gold)
  miss(tab, game)
  tab.click("Pair these two")
  expect saved_game(tab) == game
  tab.click("Pair these two")
  tab.click("Pair anyway")
  expect not saved_game(tab).has_fed_nymph()
}

test "a question that was left open doesn't cost the nymph that's fed in another tab meanwhile" {
  var game = game_with_moon_nymph()
  expect game.feed(1, :gold)
  first = open_game(game)
  first.click("Pair these two")
  second = open_tab("/")
  click_all(second, ["Pair these two", "Pair anyway", "Feed pollen, for gold"])

  newest = saved_game(second)
  first.click("Pair anyway")
  expect saved_game(first) == newest
}

// Each is a game in which every move below could be made, on something other than what was seen.
fn moved_on(seen: Game) -> List<Game> {
  var new_clutch = copy seen, fed = copy seen, other_pair = copy seen
  new_clutch.pair([egg(false), egg(true)])
  expect fed.feed(0, :azure)
  other_pair.choose(2)
  [new_clutch, fed, other_pair]
}

test "a move that can't be undone is made only on the game that the player was looking at" {
  set_time_limit(180s)
  controls = each(
    ["Light table", "Pair these two"],
    ["Pond", "Feed pollen, for gold"],
    ["Pond", "Let it emerge"],
    ["Light table", "Release Opal"],
    ["Gallery", "Start over", "Let them all go"],
    ["Drawing board", "Discard Sunburst", "Discard it"],
  )

  var seen = game_with_moon_nymph()
  seen.choose(4)
  seen.choose(0)
  seen.keep("Sunburst", sunburst())
  newest = moved_on(seen)[each(0..3)]
  tab = open_game(seen)
  miss(tab, newest)
  click_all(tab, controls)
  expect saved_game(tab) == newest
  expect tab.is_visible("The game had moved on, so that wasn't done. Here's how it stands now.")

  // Now that the player has seen it, the same move is made.
  click_all(tab, controls)
  if tab.is_visible("Pair anyway") { tab.click("Pair anyway") }
  expect saved_game(tab) != newest
}

test "a sketch is kept only in the game that the player was looking at" {
  tab = at_board(Game())
  miss(tab, game_with_sunburst())
  keep_as(tab, "Pale moon")
  expect saved_game(tab) == game_with_sunburst()
  expect tab.is_visible("The game had moved on, so that wasn't done. Here's how it stands now.")
  tab.click("Keep as a design")
  expect titles(tab) == ["Sunburst", "Pale moon"]
}

test "a question that was left open discards nothing once another tab has made a move" {
  first = at_board(game_with_sunburst())
  first.click("Discard Sunburst")
  second = open_tab("/")
  second.click("Drawing board")
  keep_as(second, "Pale moon")
  first.click("Discard it")
  expect titles(first) == ["Sunburst", "Pale moon"]
}

// Each room looks up damselflies by their numbers, which the new game doesn't have.
test "every room outlives another tab's starting over" {
  set_time_limit(120s)
  (room, heading) = each(
    ("Light table", "Selene"),
    ("Pond", "The pond is still"),
    ("Gallery", "Your gallery"),
    ("Drawing board", "Your sketch"),
  )

  tab = open_game(game_with_one_emblem())
  tab.click(room)
  tab.store(:unsent, "game", json.encode(Game()))
  expect tab.is_visible("Request 1 of 8") and tab.texts(css(".room h2"))[0] == heading
}
