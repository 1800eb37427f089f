// Holding a damselfly up to the aim, and the window that it may light.
import json
import test_tabs { BrowserTab, css, role, wait }
import ../paint/pixels { expect_portrait, find_canvas }
import ../rules/collectors { regulars }
import ../rules/game { Game }
import ../rules/light { Light }
import ../rules/picture { spots }
import ../rules/sample_saves { first_release, forge }
import ../rules/samples { aiming, game_with_own_window, game_with_pale_winner, sunburst, the_moon }
import ../steps { aim_of, click_all, keep_as, miss, open_game, open_save, own_windows, saved_game }

with test_tabs

test "the first release's save can keep the moon, light it, and discard it, with no other change" {
  set_time_limit(180s)
  first = json.decode<Game>(first_release)
  tab = open_save(first_release)
  tab.click("Sketch this: Saffron")
  expect tab.count(css(".designs li, .alert")) == 0
  tab.click("One more gold meal")
  keep_as(tab, "My moon")
  click_all(tab, ["Aim at My moon", "Pond"])
  expect tab.texts(css(".clutch li:nth-child(2) .needs")) == ["It still needs 2 azure and 2 gold."]

  click_all(tab, ["Light table", "Choose Marigold", "Hold up to your design: Marigold"])
  expect tab.texts(css(".likeness")) == ["82% like the emblem"]
  click_all(tab, ["Keep breeding", "Pond", "Hold up to your design: Saffron"])
  expect_portrait(tab, role(:img, "What's shown"), first.book[5].wings())
  click_all(tab, ["Carry on", "Gallery"])
  expect own_windows(tab) == ["My moon", "Saffron, generation 2"] and aim_of(tab) is none
  expect tab.is_visible("You've bred 1 emblem for collectors.")
    and tab.is_visible("— Captain Ferris")
  expect saved_game(tab).book == first.book and saved_game(tab).pond == first.pond

  click_all(tab, ["Light table", "Choose Ember", "Choose Selene", "Release Saffron"])
  tab.reload()
  tab.click("Gallery")
  wait(1s)
  expect_portrait(tab, css(".own canvas"), first.book[5].wings())

  click_all(tab, ["Drawing board", "Discard My moon"])
  expect tab.has_text(role(:dialog), "its window will come down")
  click_all(tab, ["Discard it", "Gallery"])
  expect tab.texts(css("li h3")) == ["A green moon on amber"]
}

// The words of a refusal, and the colors of some of the spots, with their dots and pins.
fn verdict(tab: BrowserTab) -> (List<Text>, List<Light>) {
  canvas = find_canvas(tab, role(:img, "What's shown"), -68.0, 132.0)
  colors = List.filled_by(spots.size / 9, i => canvas.color_at(spots[9 * i]))
  (tab.texts(css(".visit h2, .likeness, .visit li")), colors)
}

test "Marigold gets the same words and dots for a design of the moon as Odile gives her" {
  set_time_limit(120s)
  game = aiming(Game(), "My moon", the_moon())
  tab = open_game(game)
  tab.click("Show Marigold to the collector")
  odiles = verdict(tab)
  click_all(tab, ["Keep breeding", "Hold up to your design: Marigold"])
  expect verdict(tab) == odiles and odiles.0.size == 4
  expect tab.texts(css(".visit .eyebrow")) == ["My moon"] and saved_game(tab) == game
  expect_portrait(tab, role(:img, "What's wanted"), regulars[0].emblem.wings())
}

test "a damselfly that would satisfy the collector is still refused for another design" {
  game = aiming(game_with_pale_winner(), "Sunburst", sunburst())
  tab = open_game(game)
  tab.click("Hold up to your design: Saffron")
  expect tab.is_visible("Keep breeding") and saved_game(tab) == game
}

test "the verdict that lights a design names it, and says where the portrait goes" {
  tab = open_game(aiming(game_with_pale_winner(), "My moon", the_moon()))
  tab.click("Hold up to your design: Saffron")
  expect tab.name_of(css("dialog")) == "The verdict"
  expect tab.texts(css("dialog :is(p, h2, button)")) == [
    "Your design is lit",
    "My moon",
    "Saffron stays with you, and a portrait goes up among your own windows in the gallery.",
    "Carry on",
  ]
}

test "a wild damselfly can light a sketch of herself, and no collector moves on" {
  set_time_limit(120s)
  tab = open_game(Game())
  expect not tab.is_visible("Hold up to your design: Marigold")
  tab.click("Sketch this: Marigold")
  keep_as(tab, "Herself")
  click_all(tab, ["Aim at Herself", "Light table", "Hold up to your design: Marigold", "Carry on"])
  expect tab.is_visible("— Odile, the lamplighter") and not tab.is_visible("Choose Marina")
  tab.click("Gallery")
  expect own_windows(tab) == ["Herself", "Marigold, wild"] and tab.count(css(".unlit")) == 8
  tab.click("Drawing board")
  expect tab.is_visible("Lit by Marigold") and not tab.is_visible("Aim at Herself")
}

test "a design's window shows its own damselfly, even one that wouldn't pass today" {
  tab = open_save(forge(game_with_own_window(), `"window":5`, `"window":2`))
  tab.click("Gallery")
  expect own_windows(tab) == ["My moon", "Ember, wild"]
  wait(1s)
  expect_portrait(tab, css(".own canvas"), Game().book[2].wings())
}

test "nothing is held up to an aim that another tab has changed" {
  seen = aiming(game_with_pale_winner(), "Sunburst", sunburst())
  newest = aiming(seen, "My moon", the_moon())
  tab = open_game(seen)
  miss(tab, newest)
  tab.click("Hold up to your design: Saffron")
  expect tab.count(css(".visit")) == 0 and saved_game(tab) == newest
  expect tab.is_visible("The game had moved on, so that wasn't done. Here's how it stands now.")
  tab.click("Hold up to your design: Saffron")
  expect saved_game(tab).portfolio.designs.map(it => it.window) == [none, 5]
}
