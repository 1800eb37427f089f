import test_tabs { css, open_tab }
import ../rules/campaign { play }
import ../rules/collectors { regulars }
import ../rules/game { Game }
import ../rules/samples { game_with_moon_nymph, game_with_one_emblem }
import ../steps { genes_in, on_table, open_game }

with test_tabs

test "choosing any two in turn puts them on the table, and they stay after a reload" {
  tab = open_tab("/")
  expect on_table(tab) == ["Selene", "Marigold"]
  tab.click("Choose Selene")
  tab.click("Choose Ember")
  expect on_table(tab) == ["Selene", "Ember"]
  tab.double_click("Choose Marigold")
  tab.reload()
  expect on_table(tab) == ["Marigold", "Ember"]
  expect tab.texts(css(".tile[aria-pressed=true] b")) == ["Ember", "Marigold"]
}

test "a label shows both copies of each gene, marked against the recipe" {
  tab = open_tab("/")
  expect genes_in(tab, ".label[aria-label=Selene]") == [
    "Front pattern: moon, twice. It shows as in the recipe.",
    "Front tint: rose mixed with azure. One copy is what the recipe needs.",
    "Front lean: upright, twice. It shows as in the recipe.",
    "Back pattern: rays hiding wash. One copy is what the recipe needs.",
    "Back tint: gold, twice. It shows as in the recipe.",
    "Back lean: upright, twice. It shows as in the recipe.",
  ]

  expect tab.texts(css(".label[aria-label=Selene] .masked")) == ["Wash"]
  expect tab.name_of(css("[aria-label='Choose Selene'] .pips"))
    == "4 of 6 traits shown, and 2 carried"
  expect tab.name_of(css("[aria-label='Choose Ember'] .pips"))
    == "2 of 6 traits shown, and 0 carried"
}

test "the dots, arrows and pips show what the words say" {
  var game = Game()
  _ = play(edit game, 5)
  tab = open_game(game)
  tab.click("Show the recipe")

  // Zephyr has gold twice in front, azure and gold behind, and just one upright lean of four.
  expect tab.texts(css(".label[aria-label=Zephyr] .drop")) == ["G", "G", "A", "G"]
  expect tab.count(css(".label[aria-label=Zephyr] .arrow.right")) == 3

  // Against the red sail, both patterns and the front lean show, and the other three are carried.
  expect tab.count(css("[aria-label='Choose Zephyr'] .pips .shown")) == 3
  expect tab.count(css("[aria-label='Choose Zephyr'] .pips .carried")) == 3
}

test "the odds for Selene and Ember are Mendel's" {
  tab = open_tab("/")
  tab.click("Choose Selene")
  tab.click("Choose Ember")
  expect tab.texts(css("dd")) == [
    "orb 100%",
    "rose 25%", "rose+gold 25%", "azure+rose 25%", "azure+gold 25%",
    "upright 100%",
    "rays 100%",
    "rose+gold 50%", "azure+gold 50%",
    "upright 100%",
  ]

  expect tab.texts(css("dd.wanted")) == ["upright 100%", "upright 100%"]
}

test "the forecast gives the chance of a nymph that has it all" {
  // Both hide a moon, so a quarter of their nymphs show one, and they have the rest twice over.
  tab = open_game(game_with_moon_nymph())
  expect tab.texts(css(".pairing p")) == ["Each nymph has a 1 in 4 chance of all six traits."]
}

test "the forecast doesn't miss an upright lean in a pair whose left and right cancel" {
  set_time_limit(120s)
  var game = Game()
  _ = play(edit game, 6)

  // The sail's winner is on the light table, beside the seventh collector's gift.
  expect game.book[game.gallery[5]].genome.looks_like(regulars[5].emblem.genome)
  tab = open_game(game)
  tab.click("Show the recipe")
  expect on_table(tab).sorted() == [game.book[game.gallery[5]].name, "Umbra"].sorted()
  expect tab.texts(css(".pairing p")) == ["Neither has a copy of orb in front, or gold in back."]
}

test "the recipe gives the genes and meals of the emblem that's open" {
  tab = open_game(game_with_one_emblem())
  tab.click("Show the recipe")
  expect tab.is_visible("Feed the nymph 1 azure, 2 rose and 2 gold.")
  expect genes_in(tab, ".recipe") == [
    "Front pattern: orb, twice.",
    "Front tint: rose mixed with gold.",
    "Front lean: upright, twice.",
    "Back pattern: tide, twice.",
    "Back tint: azure, twice.",
    "Back lean: upright, twice.",
  ]
}

test "closing the recipe hides every hint" {
  tab = open_tab("/")
  expect tab.is_visible("Feed the nymph 2 azure and 3 gold.") and tab.count(css(".pips")) == 3
  tab.click("Show the recipe")
  expect tab.count(css(".meals, .pips, .shown, .carried")) == 0
}
