import test_tabs { BrowserTab, css, role, wait }
import ../paint/pixels { expect_portrait }
import ../rules/game { Game }
import ../rules/samples { egg, game_with_one_emblem }
import ../steps { open_game }

with test_tabs

fn perched(tab: BrowserTab) -> List<Text> { tab.texts(css("[aria-label^=Choose] b")) }

test "the perches can be put in three orders" {
  tab = open_game(game_with_one_emblem())
  expect perched(tab) == ["Marina", "Saffron", "Wren", "Opal", "Ember", "Marigold", "Selene"]
  tab.click(css("button", text: "Wild"))
  expect perched(tab) == ["Marina", "Ember", "Marigold", "Selene", "Saffron", "Wren", "Opal"]

  // Marina has 10 points toward the red sun and Ember 9. Three have 6, Selene 5 and Saffron 4.
  tab.click("Show the recipe")
  tab.click("Closest to the recipe")
  expect perched(tab) == ["Marina", "Ember", "Wren", "Opal", "Marigold", "Selene", "Saffron"]
  tab.click("Show the recipe")
  expect tab.texts(css(".segmented [aria-pressed=true]")) == ["Newest"]
}

test "a bred damselfly that's off the table can be released, and called back" {
  tab = open_game(game_with_one_emblem())
  expect tab.count(css(".release")) == 2
  tab.click("Release Opal")
  expect not perched(tab).has("Opal") and tab.is_visible("Generation 2, of Opal and Wren")
  tab.click("Call back")
  expect perched(tab).has("Opal")
}

test "the offer to call one back lasts ten seconds, or until a reload" {
  tab = open_game(game_with_one_emblem())
  tab.click("Release Opal")
  wait(9s)
  expect tab.is_visible("Call back")
  if each(true, false) { wait(2s) } else { tab.reload() }
  expect not tab.is_visible("Call back") and not perched(tab).has("Opal")
}

test "a released damselfly's portrait stays in the gallery" {
  tab = open_game(game_with_one_emblem())
  tab.click("Choose Ember")
  tab.click("Release Saffron")
  tab.click("Gallery")
  expect tab.is_visible("Saffron, generation 2")
}

fn game_with_stock(bred: Size) -> Game {
  var game = Game()
  game.pair(List.filled_by(bred, i => egg(i % 2 == 0)))
  for place in 0..bred { _ = game.emerge(place) }
  game
}

fn is_painted(tab: BrowserTab, name: Str) -> Bool {
  picture = role(:img, "{name}'s picture")
  box = tab.bounding_box(picture)
  tab.color_at(picture, box.width / 2.0, box.height / 2.0).a > 0
}

// A portrait takes about 10 ms to paint, and a long game has hundreds of damselflies.
test "a perch that's far out of sight isn't painted until it's scrolled to" {
  set_time_limit(120s)
  game = game_with_stock(60)
  tab = open_game(game)
  wait(1s)
  expect is_painted(tab, game.book[62].name) and not is_painted(tab, "Selene")
  tab.focus("Choose Selene")
  wait(1s)
  expect_portrait(tab, role(:img, "Selene's picture"), game.book[0].wings())
}

test "no more than a screenful or two of perches is painted, whatever the stock and the order" {
  set_time_limit(120s)
  game = game_with_stock(each(30, 60))
  tab = open_game(game)
  for order in ["Newest", "Wild", "Closest to the recipe"] {
    tab.click(css(".segmented button", text: order))
    wait(1s)
    names = perched(tab)
    expect names.size == game.book.size
    expect names[..8].all(name => is_painted(tab, name))
    expect not is_painted(tab, names[20]) and not is_painted(tab, names[names.size - 1])
  }
}
