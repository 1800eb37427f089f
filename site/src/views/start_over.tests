// The "Start over?" question, what it clears, and the designs that come along.
import json
import test_tabs { BrowserTab, css, open_blank_tab, open_tab, role, wait }
import ../paint/pixels { expect_portrait }
import ../rules/game { Game }
import ../rules/sample_saves { first_release }
import ../rules/samples {
  aiming, game_with_designs, game_with_one_emblem, game_with_own_window, game_with_sunburst,
  sun_on_the_tide, sunburst, the_moon, upright,
}
import ../rules/sketch { sketch_of }
import ../rules/wings { grow }
import ../steps {
  aim_of, at_board, click_all, keep_as, meals_on_board, on_table, open_game, open_save, own_windows,
  refusals, saved_game, sketch_sunburst, tab_to, titles,
}

with test_tabs

const always_lost =
  "Your gallery and every damselfly that you've bred or been given will be gone for good."

fn ask(tab: BrowserTab) { click_all(tab, ["Gallery", "Start over"]) }

fn start_over(tab: BrowserTab) {
  ask(tab)
  tab.click("Let them all go")
}

fn question(tab: BrowserTab) -> List<Text> { tab.texts(css("dialog p, dialog li")) }

fn sketch_the_moon(tab: BrowserTab) {
  click_all(tab, ["Light table", "Sketch this: Marigold", "Front pattern: moon"])
}

test "starting over asks first" {
  tab = open_game(game_with_one_emblem())
  ask(tab)
  tab.click("Cancel")
  expect tab.is_visible("Request 2 of 8")
  tab.click("Start over")
  tab.click("Let them all go")
  expect tab.is_visible("Request 1 of 8") and on_table(tab) == ["Selene", "Marigold"]
}

test "starting over ends an offer to call back, which would name a damselfly of the old game" {
  tab = open_game(game_with_one_emblem())
  click_all(tab, ["Release Opal", "Gallery", "Start over"])
  expect tab.is_visible("Call back")
  tab.click("Let them all go")
  expect not tab.is_visible("Call back")
}

test "starting over clears the board" {
  tab = at_board(game_with_one_emblem())
  sketch_sunburst(tab)
  tab.click("Back pattern: tide")
  start_over(tab)
  tab.click("Drawing board")
  expect tab.is_checked("Front pattern: moon") and tab.is_checked("Back pattern: rays")
  expect meals_on_board(tab) == ["0 azure", "0 rose", "0 gold"]
}

test "starting over doesn't bring back an earlier release's game" {
  tab = open_blank_tab()
  tab.store(:local, "game", json.encode(game_with_one_emblem()))
  tab.visit("/")
  start_over(tab)
  tab.reload()
  expect tab.is_visible("Request 1 of 8")
}

test "two designs come along in order, to a new game with no aim and a cleared board" {
  set_time_limit(180s)
  tab = at_board(Game())
  sketch_sunburst(tab)
  keep_as(tab, "Sunburst")
  sketch_the_moon(tab)
  keep_as(tab, "My moon")
  click_all(tab, ["Aim at Sunburst", "Light table", "Pair these two"])
  ask(tab)
  expect question(tab) == [always_lost, "2 designs will come along, unlit."]
  tab.click("Let them all go")
  expect tab.is_visible("2 designs came along.")
  expect aim_of(tab) is none and tab.is_checked("Show the recipe")
  tab.click("Pond")
  expect tab.is_visible("The pond is still")

  tab.click("Drawing board")
  expect titles(tab) == ["Sunburst", "My moon"] and tab.is_visible("2 of 24")
  for choice in [
    "Front pattern: moon", "First front tint: azure", "Second front tint: rose",
    "Back pattern: rays", "First back tint: gold", "Second back tint: gold",
  ] {
    expect tab.is_checked(choice)
  }

  expect meals_on_board(tab) == ["0 azure", "0 rose", "0 gold"]

  tab.reload()
  tab.click("Drawing board")
  expect titles(tab) == ["Sunburst", "My moon"]
  tab.focus("Discard Sunburst")
  wait(1s)
  for (title, sketch) in [("Sunburst", sunburst()), ("My moon", the_moon())] {
    expect_portrait(tab, role(:img, "The design {title}"), grow(sketch.genome(), sketch.diet))
  }

  sketch_sunburst(tab)
  keep_as(tab, "Again")
  expect refusals(tab) == ["You've already kept these traits and meals, as “Sunburst”."]
}

test "a design that Saffron lit in the first release's save comes along unlit, and she doesn't" {
  set_time_limit(180s)
  tab = open_save(first_release)
  click_all(tab, ["Sketch this: Saffron", "One more gold meal"])
  keep_as(tab, "My moon")
  click_all(tab, ["Aim at My moon", "Pond", "Hold up to your design: Saffron", "Carry on"])
  start_over(tab)
  expect saved_game(tab).book.map(it => it.name) == ["Selene", "Marigold", "Ember"]
  expect tab.is_visible("— Odile, the lamplighter")
  tab.click("Gallery")
  expect tab.count(css(".unlit")) == 8 and tab.count(css("li canvas")) == 0
  tab.click("Drawing board")
  expect titles(tab) == ["My moon"] and tab.count(css(".designs .badge")) == 0
  click_all(tab, ["Aim at My moon", "Light table", "Hold up to your design: Marigold"])
  expect tab.texts(css(".likeness")) == ["82% like the emblem"] and tab.is_visible("Keep breeding")
}

test "a design that a wild damselfly lit comes along unlit, and she can light it again" {
  set_time_limit(120s)
  lighting = ["Aim at Herself", "Light table", "Hold up to your design: Marigold", "Carry on"]
  tab = open_game(Game())
  tab.click("Sketch this: Marigold")
  keep_as(tab, "Herself")
  click_all(tab, lighting)
  start_over(tab)
  expect tab.is_visible("1 design came along.")
  tab.click("Drawing board")
  expect not tab.is_visible("Lit by Marigold")
  click_all(tab, lighting)
  tab.click("Drawing board")
  expect tab.is_visible("Lit by Marigold")
}

test "the box is ticked each time, and unticking it loses the designs only once that's accepted" {
  set_time_limit(120s)
  tab = open_game(game_with_sunburst())
  ask(tab)
  tab.click("Keep my designs")
  if each(true, false) { tab.click("Cancel") } else { tab.press("escape") }
  expect saved_game(tab) == game_with_sunburst()
  tab.click("Start over")
  expect tab.is_checked("Keep my designs")
  tab.click("Keep my designs")
  expect question(tab) == [always_lost, "Your designs will be gone for good too."]
  tab.click("Let them all go")
  expect not tab.screen().contains("came along")
  tab.reload()
  tab.click("Drawing board")
  expect titles(tab) == [] and saved_game(tab) == Game()

  ask(tab)
  expect question(tab) == [always_lost] and not tab.is_visible("Keep my designs")
  tab.click("Let them all go")
  expect not tab.screen().contains("came along")
}

test "starting over with the box unticked clears the designs, the aim and the windows" {
  tab = open_game(aiming(game_with_own_window(), "Sunburst", sunburst()))
  click_all(tab, ["Gallery", "Start over", "Keep my designs", "Let them all go", "Gallery"])
  expect own_windows(tab) == [] and aim_of(tab) is none and saved_game(tab) == Game()
}

test "24 designs all come along, and leave no room until one is discarded" {
  set_time_limit(180s)
  var game = Game()
  for design in game_with_designs(24).portfolio.designs {
    game.keep(design.title, sketch_of(game.book[0].genome, design.sketch.diet))
  }

  tab = open_game(game)
  start_over(tab)
  expect tab.is_visible("24 designs came along.")
  tab.click("Drawing board")
  expect titles(tab) == List.filled_by(24, i => "Study {i + 1}")
  sketch_sunburst(tab)
  keep_as(tab, "Sunburst")
  expect refusals(tab) == ["You already have 24 designs. Discard one to make room."]
  click_all(tab, ["Discard Study 2", "Discard it", "Keep as a design"])
  expect titles(tab).last() == "Sunburst"
}

test "starting over is refused if another tab has kept a design since the question opened" {
  set_time_limit(120s)
  first = open_game(each(game_with_sunburst(), Game()))
  ask(first)
  second = open_tab("/")
  sketch_the_moon(second)
  keep_as(second, "My moon")
  newest = saved_game(second)
  first.click("Let them all go")
  expect first.is_visible("The game had moved on, so that wasn't done. Here's how it stands now.")
  expect saved_game(first) == newest and not first.screen().contains("came along")
  expect first.count(css("dialog")) == 0
}

test "the question names a design that needs a gift, and the new game opens without it" {
  set_time_limit(120s)
  var game = aiming(game_with_own_window(), "<b>Tide</b>", sun_on_the_tide())
  game.keep("Sunburst", sunburst())
  tab = open_game(game)
  ask(tab)
  expect question(tab) == [
    always_lost,
    "2 designs will come along, unlit.",
    "1 design can't be bred from a new game's wild damselflies, and will be gone for good:",
    "“<b>Tide</b>” (back pattern: tide)",
  ]

  tab.click("Let them all go")
  expect tab.is_visible("2 designs came along.")
  tab.reload()
  tab.click("Drawing board")
  expect titles(tab) == ["My moon", "Sunburst"] and tab.count(css(".alert")) == 0
}

test "if every design needs a gift, the question promises none, and the page says that none came" {
  tab = open_game(aiming(game_with_one_emblem(), "Tide", sun_on_the_tide()))
  ask(tab)
  expect tab.is_checked("Keep my designs") and not tab.has_text(role(:dialog), "come along")
  expect question(tab).last() == "“Tide” (back pattern: tide)"
  tab.click("Let them all go")
  expect tab.is_visible("0 designs came along.") and saved_game(tab) == Game()
}

test "the question starts at Cancel, and can be answered either way by keyboard alone" {
  set_time_limit(120s)
  tab = open_game(game_with_sunburst())
  tab_to(tab, "Light table", key: "right")
  tab_to(tab, "Pond", key: "right")
  tab_to(tab, "Start over")
  expect tab.is_focused("Cancel")
  tab.press("enter")
  expect tab.is_focused("Start over") and saved_game(tab) == game_with_sunburst()
  tab.press("enter")
  keeps_designs = each(true, false)
  if not keeps_designs { tab_to(tab, "Keep my designs", key: "space") }
  tab_to(tab, "Let them all go")
  expect tab.is_visible("Pair these two")
  expect saved_game(tab) == (if keeps_designs { game_with_sunburst() } else { Game() })
}

test "the question fits a phone, with 23 of the longest titles to warn of" {
  set_time_limit(120s)
  var game = game_with_one_emblem()
  game.keep("Sunburst", sunburst())
  for design in game_with_designs(23).portfolio.designs {
    game.keep("W".repeat(40), design.sketch.with_side(:back, upright(:tide, :gold, :gold)))
  }

  tab = open_game(game)
  tab.resize(360, 740)
  ask(tab)
  expect tab.count(css("dialog li")) == 23
  for part in ["html", "dialog", "dialog ul"] { expect not tab.overflows_horizontally(css(part)) }
  for part in [css("dialog h2"), "Keep my designs", "Let them all go"] {
    box = tab.bounding_box(part)
    expect box.y >= 0.0 and box.y + box.height <= 740.0
  }
}
