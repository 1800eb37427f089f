import test_tabs { BrowserTab, css }
import ../rules/samples { game_with_one_emblem }
import ../steps { open_game }

with test_tabs

fn perched(tab: BrowserTab) -> List<Text> { tab.texts(css("[aria-label^=Choose] b")) }

test "the perches can be put in three orders" {
  tab = open_game(game_with_one_emblem())
  expect perched(tab) == ["Marina", "Saffron", "Wren", "Opal", "Ember", "Marigold", "Selene"]
  tab.click(css("button", text: "Wild"))
  expect perched(tab) == ["Marina", "Ember", "Marigold", "Selene", "Saffron", "Wren", "Opal"]

  // Marina has 10 points toward the red sun and Ember 9. Three have 6, Selene 5 and Saffron 4.
  tab.click("Show the recipe")
  tab.click("Closest to the recipe")
  expect perched(tab) == ["Marina", "Ember", "Wren", "Opal", "Marigold", "Selene", "Saffron"]
  tab.click("Show the recipe")
  expect tab.texts(css(".segmented [aria-pressed=true]")) == ["Newest"]
}

test "a bred damselfly that's off the table can be released, and called back" {
  tab = open_game(game_with_one_emblem())
  expect tab.count(css(".release")) == 2
  tab.click("Release Opal")
  expect not perched(tab).has("Opal") and tab.is_visible("Generation 2, of Opal and Wren")
  tab.click("Call back")
  expect perched(tab).has("Opal")
}

test "a released damselfly's portrait stays in the gallery" {
  tab = open_game(game_with_one_emblem())
  tab.click("Choose Ember")
  tab.click("Release Saffron")
  tab.click("Gallery")
  expect tab.is_visible("Saffron, generation 2")
}
