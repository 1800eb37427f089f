import json
import test_tabs { BrowserTab, TabStorageArea, css, open_blank_tab, open_tab, role }
import ./paint/pixels { expect_portrait }
import ./rules/game { Game }
import ./rules/pigment { Diet, Pigment }
import ./rules/samples { aiming, game_with_one_emblem, game_with_own_window, sunburst, the_moon }
import ./rules/saves { first_release, forge, forge_text }
import ./rules/sketch { sketch_of }
import ./steps { at_board, on_table, open_game, open_save, saved_game, tab_to }

with test_tabs

// Takes the step that the advice names, as a newcomer would.
fn follow(tab: BrowserTab, advice: Str) {
  if advice.starts_with("Nymph") {
    tab.click(css(".clutch li:nth-child({advice[6..7]}) button"))
    for _ in 0..2 { tab.click("Feed blue algae, for azure") }
    for _ in 0..3 { tab.click("Feed pollen, for gold") }
    tab.click("Let it emerge")
  } else if advice.starts_with("No nymph") {
    tab.click(css(".clutch li:nth-child({most_promising(tab)}) button"))
    tab.click("Let it emerge")
  } else if advice.contains("Show the collector") {
    tab.click(css(".onward button", text: "Show the collector"))
  } else {
    tab.click("Light table")
    if advice.contains("Breed from Selene") { tab.click("Choose Selene") }
    tab.click("Pair these two")
  }
}

// The number of the swimming nymph that has the most marks.
fn most_promising(tab: BrowserTab) -> Int {
  swimming =
    tab.texts(css(".clutch .title b")).filter_map(name => name.strip_prefix("Nymph ")?.to_int())
  swimming.max_by(number => {
    pips = ".clutch li:nth-child({number}) .pips"
    (tab.count(css("{pips} .shown, {pips} .carried")), tab.count(css("{pips} .shown")))
  }) else panic("they've all emerged")
}

test "a newcomer who does what the page says wins the first emblem" {
  set_time_limit(120s)
  tab = open_game(Game())
  for _ in 0..25 { follow(tab, tab.texts(css(".advice")).first() else break) }
  tab.click("Meet the next collector")
  expect tab.is_visible("Request 2 of 8")
}

test "a newcomer who starts with Marigold and Ember is led back to the moon, and wins" {
  set_time_limit(120s)
  tab = open_game(Game())
  tab.click("Choose Ember")
  tab.click("Pair these two")
  expect tab.texts(css(".advice")) == [
    "The recipe needs moon in front, which is lacking in this clutch. Breed from Selene, who has it.",
  ]

  for _ in 0..40 { follow(tab, tab.texts(css(".advice")).first() else break) }
  expect tab.is_visible("Meet the next collector")
}

test "the field guide lists the patterns by dominance, and what the tints mix to" {
  tab = open_game(Game())
  tab.click("Field guide")
  expect tab.texts(css(".patterns li")).join(" ")
    == "Orb Moon Heart Star Sail Tulip Swift Rays Wash Tide Halo Night"
  expect tab.texts(css(".tints .name")) == ["blue", "violet", "green", "pink", "red", "amber"]
  tab.press("escape")
  expect not tab.is_visible(role(:dialog))
}

// A gene's tooltip needs a mouse, so the guide has to say what its marks mean.
test "the field guide explains a gene card's letters and italics" {
  tab = open_game(Game())
  tab.press_in("Field guide", "enter")
  for pigment in Pigment.all {
    expect tab.has_text(role(:dialog), "{pigment.label.first_bytes(1)} is {pigment.name}")
  }

  expect tab.has_text(role(:dialog), "italics")
}

test "the field guide explains the drawing board" {
  tab = open_game(Game())
  tab.click("Field guide")
  for words in ["drawing board", "up to 24 sketches", "Aim at a design", "Hold an adult up"] {
    expect tab.has_text(role(:dialog), words)
  }
}

// A test can't kill its browser, but `:unsent` is the one area that's promised to outlast that.
test "a move is saved where a crash of the browser can't undo it" {
  tab = open_tab("/")
  tab.click("Choose Ember")
  expect tab.stored(:unsent, "game") is some(text) and json.decode<Game>(text).light_table.has(2)
}

test "a game that an earlier release saved is played on from, and stays there for a rollback" {
  earlier = json.encode(game_with_one_emblem())
  tab = open_blank_tab()
  tab.store(:local, "game", earlier)
  tab.visit("/")
  expect on_table(tab) == ["Saffron", "Marina"]
  tab.click("Choose Ember")
  tab.reload()
  expect on_table(tab) == ["Ember", "Marina"] and saved_game(tab).gallery == [5]
  expect tab.stored(:local, "game") == earlier
}

test "a damaged save gives a new game" {
  tab = open_save(`{"book": [], "light_table": {"left": 0, "right": 1, "older": "left"}}`)
  expect on_table(tab) == ["Selene", "Marigold"]
}

test "a save whose nymph became a missing damselfly gives a new game, with a pond that opens" {
  tab = open_save(forge(game_with_one_emblem(), `"adult":5`, `"adult":99`))
  tab.click("Pond")
  expect tab.is_visible("The pond is still") and tab.is_visible("Request 1 of 8")
}

test "a save whose window has a missing damselfly gives a new game, and its text is set aside" {
  forged = forge(Game(), `"gallery":[]`, `"gallery":[0,0,3]`)
  tab = open_save(forged)
  expect tab.is_visible("Request 1 of 8")
  tab.click("Choose Ember")
  expect saved_game(tab).gallery == [] and tab.stored(:unsent, "game.unread") == forged
}

const lost_save = css(".alert", showing: "couldn't be read")

fn first_save_with_window(id: Size) -> Text {
  forge_text(first_release, `"gallery":[5]`, "\"gallery\":[{id}]")
}

test "a window whose damselfly wouldn't pass today stays lit, and play goes on" {
  set_time_limit(120s)
  book = json.decode<Game>(first_release).book
  tab = open_tab("/")
  tab.store(each(TabStorageArea.unsent, :local), "game", first_save_with_window(4))
  for has_moved in [false, true] {
    if has_moved { tab.click("Choose Ember") }
    tab.reload()
    expect not tab.is_visible(lost_save) and tab.is_visible("— Captain Ferris")
    for fly in book {
      expect tab.is_visible("Choose {fly.name}") == not fly.is_released
    }

    tab.click("Gallery")
    expect tab.texts(css("li h3, li small"))
      == ["A green moon on amber", "Wren, generation 1", "Odile, the lamplighter"]
    expect_portrait(tab, role(:img, "Wren's picture"), book[4].wings())
    tab.click("Light table")
  }

  expect saved_game(tab).book == book and saved_game(tab).gallery == [4]
  expect on_table(tab) == ["Ember", "Marina"]
}

test "a player whose save can't be read is told, before a move replaces it" {
  tab = open_save(first_save_with_window(7))
  expect tab.is_visible("Request 1 of 8") and tab.is_visible(lost_save)
  tab.click("Choose Ember")
  expect not tab.is_visible(lost_save)
}

test "whatever was saved, the page either shows that game or says it can't, and leaves the text" {
  set_time_limit(120s)
  honest = json.encode(game_with_one_emblem())
  text = each(
    honest,
    "",
    honest[..honest.size / 2],
    forge_text(honest, `"tide"`, `"comet"`),
    forge_text(honest, `"generation":2`, `"generation":1`),
    forge_text(honest, `"gallery":[5]`, `"gallery":[5,7]`),
  )

  area = each(TabStorageArea.unsent, :local)
  tab = open_tab("/")
  tab.store(area, "game", text)
  for is_reloaded in [false, true] {
    if is_reloaded { tab.reload() }
    expect tab.is_visible("Request 2 of 8") == (text == honest)
    expect tab.is_visible(lost_save) == (text != honest)
    expect tab.stored(area, "game") == text
  }
}

test "every room fits a phone" {
  tab = open_game(game_with_one_emblem())
  tab.resize(360, 740)
  tab.click("Show the recipe")
  for room in ["Light table", "Pond", "Gallery", "Drawing board"] {
    tab.click(room)
    expect not tab.overflows_horizontally(css("html"))
  }
}

test "the longest titles fit a phone, in every room and dialog" {
  set_time_limit(180s)
  (first, second) = ("W".repeat(40), "M".repeat(40))
  var game = aiming(game_with_one_emblem(), first, the_moon())
  expect game.hold_up(5)
  game = aiming(game, second, sketch_of(game.book[5].genome, Diet { azure: 2, gold: 2 }))
  tab = open_game(game)
  tab.resize(360, 740)
  for control in [
    "Pond", "Gallery", "Drawing board", "Copy to the board: {first}", "Keep as a design",
    "Discard {first}", "Cancel", "Light table", "Hold up to your design: Marina", "Keep breeding",
    "Hold up to your design: Saffron",
  ] {
    tab.click(control)
    expect not tab.overflows_horizontally(css("html"))
    if tab.count(css("dialog")) > 0 { expect not tab.overflows_horizontally(css("dialog")) }
  }

  expect tab.is_visible("Your design is lit")
}

test "a design can be sketched, kept, aimed at, lit and discarded by keyboard alone" {
  set_time_limit(180s)
  tab = open_game(Game())
  tab_to(tab, "Sketch this: Marigold")
  tab_to(tab, "Front pattern: orb", key: "right")
  expect tab.is_checked("Front pattern: moon") and tab.is_focused("Front pattern: moon")
  tab.press("left")
  tab_to(tab, "One less gold meal", key: "space")
  tab_to(tab, "Title", key: "m")
  tab.press("enter")
  tab_to(tab, "Aim at m")
  tab_to(tab, "Drawing board", key: "home")
  tab_to(tab, "Hold up to your design: Marigold")
  tab_to(tab, "Carry on")
  [design] = saved_game(tab).portfolio.designs else panic("there isn't just one design")
  expect design.window == 1 and design.sketch.diet == Diet { azure: 2, gold: 2 }
  tab_to(tab, "Light table", key: "end")
  tab_to(tab, "Discard m")
  tab_to(tab, "Discard it")
  expect saved_game(tab).portfolio.designs == []
}

test "random clicks break nothing" {
  set_time_limit(180s)
  open_game(game_with_one_emblem()).run_random_steps(60)
}

test "random clicks break nothing at the drawing board, with a window and an aim" {
  set_time_limit(180s)
  at_board(aiming(game_with_own_window(), "Sunburst", sunburst())).run_random_steps(60)
}
