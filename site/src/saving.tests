// Where the page saves a game, and what it does with one that it finds there.
import json
import test_tabs { TabStorageArea, css, open_blank_tab, open_tab, role }
import ./paint/pixels { expect_portrait }
import ./rules/game { Game }
import ./rules/sample_saves { first_release, forge, forge_text }
import ./rules/samples { game_with_one_emblem }
import ./steps { on_table, open_save, saved_game }

with test_tabs

const lost_save = css(".alert", showing: "couldn't be read")

fn first_save_with_window(id: Size) -> Text {
  forge_text(first_release, `"gallery":[5]`, "\"gallery\":[{id}]")
}

// A test can't kill its browser, but `:unsent` is the one area that's promised to outlast that.
test "a move is saved where a crash of the browser can't undo it" {
  tab = open_tab("/")
  tab.click("Choose Ember")
  expect tab.stored(:unsent, "game") is some(text) and json.decode<Game>(text).light_table.has(2)
}

test "a game that an earlier release saved is played on from, and stays there for a rollback" {
  earlier = json.encode(game_with_one_emblem())
  tab = open_blank_tab()
  tab.store(:local, "game", earlier)
  tab.visit("/")
  expect on_table(tab) == ["Saffron", "Marina"]
  tab.click("Choose Ember")
  tab.reload()
  expect on_table(tab) == ["Ember", "Marina"] and saved_game(tab).gallery == [5]
  expect tab.stored(:local, "game") == earlier
}

test "a damaged save gives a new game" {
  tab = open_save(`{"book": [], "light_table": {"left": 0, "right": 1, "older": "left"}}`)
  expect on_table(tab) == ["Selene", "Marigold"]
}

test "a save whose nymph became a missing damselfly gives a new game, with a pond that opens" {
  tab = open_save(forge(game_with_one_emblem(), `"adult":5`, `"adult":99`))
  tab.click("Pond")
  expect tab.is_visible("The pond is still") and tab.is_visible("Request 1 of 8")
}

test "a save whose window has a missing damselfly gives a new game, and its text is set aside" {
  forged = forge(Game(), `"gallery":[]`, `"gallery":[0,0,3]`)
  tab = open_save(forged)
  expect tab.is_visible("Request 1 of 8")
  tab.click("Choose Ember")
  expect saved_game(tab).gallery == [] and tab.stored(:unsent, "game.unread") == forged
}

test "a window whose damselfly wouldn't pass today stays lit, and play goes on" {
  set_time_limit(120s)
  book = json.decode<Game>(first_release).book
  tab = open_tab("/")
  tab.store(each(TabStorageArea.unsent, :local), "game", first_save_with_window(4))
  for has_moved in [false, true] {
    if has_moved { tab.click("Choose Ember") }
    tab.reload()
    expect not tab.is_visible(lost_save) and tab.is_visible("— Captain Ferris")
    for fly in book {
      expect tab.is_visible("Choose {fly.name}") == not fly.is_released
    }

    tab.click("Gallery")
    expect tab.texts(css("li h3, li small"))
      == ["A green moon on amber", "Wren, generation 1", "Odile, the lamplighter"]
    expect_portrait(tab, role(:img, "Wren's picture"), book[4].wings())
    tab.click("Light table")
  }

  expect saved_game(tab).book == book and saved_game(tab).gallery == [4]
  expect on_table(tab) == ["Ember", "Marina"]
}

test "a player whose save can't be read is told, before a move replaces it" {
  tab = open_save(first_save_with_window(7))
  expect tab.is_visible("Request 1 of 8") and tab.is_visible(lost_save)
  tab.click("Choose Ember")
  expect not tab.is_visible(lost_save)
}

test "whatever was saved, the page either shows that game or says it can't, and leaves the text" {
  set_time_limit(120s)
  honest = json.encode(game_with_one_emblem())
  text = each(
    honest,
    "",
    honest[..honest.size / 2],
    forge_text(honest, `"tide"`, `"comet"`),
    forge_text(honest, `"generation":2`, `"generation":1`),
    forge_text(honest, `"gallery":[5]`, `"gallery":[5,7]`),
  )

  area = each(TabStorageArea.unsent, :local)
  tab = open_tab("/")
  tab.store(area, "game", text)
  for is_reloaded in [false, true] {
    if is_reloaded { tab.reload() }
    expect tab.is_visible("Request 2 of 8") == (text == honest)
    expect tab.is_visible(lost_save) == (text != honest)
    expect tab.stored(area, "game") == text
  }
}
