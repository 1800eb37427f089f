import test_tabs { BrowserTab, css, role }
import ../paint/pixels { expect_portrait }
import ../rules/game { Game }
import ../rules/samples {
  aiming, game_with_designs, game_with_pale_winner, game_with_sunburst, sunburst,
}
import ../rules/wings { grow }
import ../steps { aim_of, at_board, click_all, genes_in, miss, open_game, saved_game }

with test_tabs

fn closest(tab: BrowserTab, button: Str) -> List<Text> {
  tab.click(button)
  tab.texts(css("[aria-label^=Choose] b"))
}

test "the marks, the odds, the forecast and the order follow the aim, until the recipe is opened" {
  set_time_limit(120s)
  tab = at_board(game_with_sunburst())
  click_all(tab, ["Aim at Sunburst", "Light table", "Choose Selene", "Choose Ember"])

  for is_reloaded in [false, true] {
    if is_reloaded { tab.reload() }
    expect aim_of(tab) == "Sunburst" and not tab.is_checked("Show the recipe")
    expect tab.texts(css(".pairing p")) == ["Each nymph has a 1 in 8 chance of all six traits."]
    expect closest(tab, "Closest to your design") == ["Ember", "Selene", "Marigold"]
    expect tab.texts(css("dd.wanted"))
      == ["orb 100%", "rose 25%", "upright 100%", "rays 100%", "rose+gold 50%", "upright 100%"]
    expect genes_in(tab, ".label[aria-label=Ember]")[..2] == [
      "Front pattern: orb, twice. It shows as in your design.",
      "Front tint: rose mixed with gold. One copy is what your design needs.",
    ]
  }

  tab.click("Show the recipe")
  expect aim_of(tab) is none and saved_game(tab).portfolio == game_with_sunburst().portfolio
  expect closest(tab, "Closest to the recipe") == ["Marigold", "Selene", "Ember"]
}

test "every room shows the aim's picture, genes and meals, and the collector's request" {
  set_time_limit(120s)
  tab = open_game(aiming(Game(), "Sunburst", sunburst()))
  expect_portrait(tab, role(:img, "Your design"), grow(sunburst().genome(), sunburst().diet))
  for room in ["Light table", "Pond", "Gallery", "Drawing board"] {
    tab.click(room)
    expect tab.is_visible(role(:img, "Your design")) and tab.is_visible("A green moon on amber")
    expect tab.texts(css(".meals")) == ["Feed the nymph 3 rose and 2 gold."]
    expect genes_in(tab, ".aim") == [
      "Front pattern: orb, twice.",
      "Front tint: rose, twice.",
      "Front lean: upright, twice.",
      "Back pattern: rays, twice.",
      "Back tint: rose mixed with gold.",
      "Back lean: upright, twice.",
    ]
  }
}

test "there's one aim at a time, and dropping it leaves the recipe shut" {
  tab = at_board(game_with_designs(2))
  click_all(tab, ["Aim at Study 1", "Aim at Study 2"])
  expect aim_of(tab) == "Study 2" and tab.count(css(".designs [aria-pressed=true]")) == 1
  tab.click(each("Drop the aim", "Aim at Study 2"))
  tab.click("Light table")
  expect aim_of(tab) is none and tab.count(css(".meals, .pips, .shown, .carried")) == 0
}

test "a shut recipe warns that opening it drops the aim, and with no aim there's no forecast" {
  tab = open_game(aiming(Game(), "Sunburst", sunburst()))
  expect tab.texts(css(".collector .recipe p")) == ["Opening it drops your aim."]
  tab.click("Drop the aim")
  expect tab.texts(css(".collector .recipe p")) == ["Work it out by eye, or peek."]
  expect tab.texts(css(".pairing p")) == ["Their nymphs will hatch in the pond."]
}

test "the collector can be satisfied meanwhile, which leaves the aim alone" {
  tab = open_game(aiming(game_with_pale_winner(), "Sunburst", sunburst()))
  click_all(tab, ["Show Saffron to the collector", "Meet the next collector"])
  expect tab.is_visible("Choose Marina") and aim_of(tab) == "Sunburst"
}

test "a tab that missed a discard aims at the design that was chosen, or at none if that has gone" {
  var game = game_with_designs(3)
  tab = at_board(game)
  game.discard(copy game.portfolio.designs[0])
  miss(tab, game)
  if each(true, false) {
    tab.click("Aim at Study 2")
    expect aim_of(tab) == "Study 2"
  } else {
    tab.click("Aim at Study 1")
    expect aim_of(tab) is none and saved_game(tab) == game
  }
}
