import test_tabs { css, open_tab, role, wait }
import ../paint/pixels { expect_folded_specimen, expect_portrait }
import ../rules/campaign { play }
import ../rules/game { Game }
import ../rules/sample_saves { forge }
import ../rules/samples { game_with_designs, game_with_sunburst, sunburst }
import ../rules/wings { grow }
import ../steps {
  at_board, click_all, keep_as, meals_on_board, miss, open_save, refusals, saved_game,
  sketch_sunburst, titles,
}

with test_tabs

test "a design is listed with its picture and meals, and a change to its copy leaves it alone" {
  set_time_limit(120s)
  wings = grow(sunburst().genome(), sunburst().diet)
  tab = at_board(Game())
  expect tab.is_visible("Keep a sketch, and you can breed toward it.")
  sketch_sunburst(tab)
  keep_as(tab, "Sunburst")
  expect tab.value("Title") == ""
  tab.reload()
  click_all(tab, ["Drawing board", "Copy to the board: Sunburst"])
  expect_folded_specimen(tab, "the sketch", wings)

  tab.click("Front pattern: moon")
  tab.focus("Discard Sunburst")
  wait(1s)
  expect tab.texts(css(".designs h3, .designs small")) == ["Sunburst", "Fed 3 rose and 2 gold"]
  expect_portrait(tab, role(:img, "The design Sunburst"), wings)
  expect saved_game(tab) == game_with_sunburst()
}

test "a refusal says why and leaves the sketch in place, and a title is shown as plain text" {
  set_time_limit(120s)
  tab = at_board(game_with_sunburst())
  sketch_sunburst(tab)
  click_all(tab, ["First back tint: gold", "Second back tint: rose"])
  for title in ["Dawn", ""] {
    keep_as(tab, title)
    expect refusals(tab) == ["You've already kept these traits and meals, as “Sunburst”."]
  }

  expect tab.is_checked("First back tint: gold") and tab.is_checked("Second back tint: rose")
  tab.click("One less gold meal")
  expect refusals(tab) == []
  keep_as(tab, "   ")
  expect refusals(tab) == ["Give it a title first."]
  keep_as(tab, "x".repeat(41))
  expect refusals(tab) == ["A title can have at most 40 characters."]
  expect meals_on_board(tab) == ["has no azure", "3 rose", "1 gold"]
  expect saved_game(tab) == game_with_sunburst()

  keep_as(tab, " <b>Dawn</b> ")
  expect refusals(tab) == [] and titles(tab) == ["Sunburst", "<b>Dawn</b>"]
}

test "a 25th design is refused until one is discarded, which asks first" {
  set_time_limit(120s)
  tab = at_board(game_with_designs(24))
  keep_as(tab, "One more")
  expect refusals(tab) == ["You already have 24 designs. Discard one to make room."]
  click_all(tab, ["Discard Study 2", "Cancel"])
  expect tab.is_visible("24 of 24")
  click_all(tab, ["Discard Study 2", "Discard it"])
  expect tab.is_visible("23 of 24") and refusals(tab) == []
  tab.click("Keep as a design")
  expect titles(tab)[..2] == ["Study 1", "Study 3"] and titles(tab).last() == "One more"
}

test "a heart can't be kept once another tab has started over, however often it's tried" {
  set_time_limit(120s)
  var game = Game()
  _ = play(edit game, 2)
  tab = at_board(game)
  tab.click("Front pattern: heart")
  if each(true, false) {
    other = open_tab("/")
    click_all(other, ["Gallery", "Start over", "Let them all go"])
  } else {
    miss(tab, Game())
  }

  for _ in 0..3 { keep_as(tab, "Heart") }
  expect refusals(tab) == ["Your wild damselflies can't give this front pattern."]
  expect saved_game(tab) == Game()

  tab.click("Front pattern: orb")
  keep_as(tab, "Orb")
  expect titles(tab) == ["Orb"]
}

test "a new game's save with a design that has a heart is refused, with the notice" {
  pattern = each("moon", "heart")
  saved = forge(game_with_sunburst(), `"pattern":"orb"`, "\"pattern\":\"{pattern}\"")
  tab = open_save(saved)
  tab.click("Drawing board")
  expect tab.is_visible(css(".alert", showing: "couldn't be read")) == (pattern == "heart")
  expect titles(tab).is_empty() == (pattern == "heart")
}
