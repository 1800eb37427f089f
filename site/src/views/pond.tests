import test_tabs { BrowserTab, css, open_tab, role, wait }
import ../paint/pixels { expect_folded_specimen }
import ../rules/breeding { is_child_of }
import ../rules/game { Game }
import ../rules/pigment { Diet }
import ../rules/samples { aiming, egg, game_with_moon_nymph, the_moon }
import ../rules/wild { founders }
import ../steps { click_all, genes_in, miss, on_table, open_game, saved_game }

with test_tabs

const algae = "Feed blue algae, for azure"
const pollen = "Feed pollen, for gold"

fn at_pond() -> BrowserTab {
  tab = open_game(game_with_moon_nymph())
  tab.click("Pond")
  tab
}

test "an empty pond says what to do" {
  tab = open_tab("/")
  tab.click("Pond")
  expect tab.is_visible("The pond is still")
  tab.click("Go to the light table")
  expect tab.is_visible("Pair these two")
}

test "pairing fills the pond with eight varied young of the two on the table" {
  tab = open_tab("/")
  tab.click("Choose Ember")
  tab.click("Pair these two")
  expect tab.is_visible("The young of Ember and Marigold") and tab.count(css(".clutch li")) == 8
  nymphs = (saved_game(tab).pond else panic("no clutch")).nymphs
  expect nymphs.all(nymph => is_child_of(nymph.genome, founders[2].genome, founders[1].genome))
  expect Set.of(nymphs.map(nymph => nymph.genome)).size > 1
}

test "each card shows its own nymph's genes" {
  tab = at_pond()
  expect genes_in(tab, ".clutch li:nth-child(1)")[0].starts_with("Front pattern: moon, twice.")
  expect genes_in(tab, ".clutch li:nth-child(2)")[0] == "Front pattern: orb, twice."
}

test "meals deepen the swatches, until the nymph is full" {
  tab = at_pond()
  expect tab.texts(css(".swatch")) == ["Front: blue", "Back: yellow", "Overlap: green"]
  expect tab.is_disabled("Feed bloodworm, for rose")
  click_all(tab, [algae, pollen, pollen, pollen])
  expect tab.texts(css(".food small")) == ["1 eaten", "has no rose", "3 eaten"]
  expect tab.texts(css(".swatch")) == ["Front: blue", "Back: amber", "Overlap: green"]
  expect tab.is_visible("It has room for 1 more meal.")
  tab.click(algae)
  expect tab.is_visible("It's full.") and tab.is_disabled(algae) and tab.is_disabled(pollen)
}

test "the nymph in the water deepens as it eats, to the color of its swatch" {
  tab = at_pond()
  tab.set_reduced_motion(true)
  wait(1s)
  unfed = eye_color(tab)
  for _ in 0..2 { tab.click(algae) }
  wait(1s)

  // A dose of azure passes 227/255 of the red, so a copy passes 160 unfed and 100 after two meals.
  // Two copies then pass 160 × 160 / 255, and 100 × 100 / 255.
  expect unfed == 100 and eye_color(tab) == 39
  expect tab.attribute(css(".swatch:first-child .chip"), "style") is some(style)
    and style.contains("rgb(39")
}

// How much red is in the nymph's eye, which has the tint of its front wings.
fn eye_color(tab: BrowserTab) -> Int {
  box = tab.bounding_box(css(".water"))
  tab.color_at(css(".water"), box.width * (0.5 + 70.5 / 310.6), box.height * (0.5 + 14.0 / 220.0)).r
}

test "a meal goes to the nymph that's being watched, and stays with it" {
  tab = at_pond()
  tab.click(css(".clutch li:nth-child(2) button"))
  tab.click(pollen)
  tab.click(css(".clutch li:nth-child(1) button"))
  expect tab.is_visible("It has room for 5 more meals.")
  expect saved_game(tab).swimming(1)?.diet == Diet { gold: 1 }
}

test "the pond says which meals each nymph still needs for the aim, or that it can't have them" {
  tab = open_game(aiming(game_with_moon_nymph(), "My moon", the_moon()))
  click_all(tab, ["Pond", pollen, algae])
  expect tab.texts(css(".care .needs")) == ["It still needs 1 azure and 2 gold."]
  expect tab.texts(css(".clutch .needs"))
    == ["It still needs 1 azure and 2 gold.", "It still needs 2 azure and 3 gold."]

  click_all(tab, [pollen, pollen])
  (last_meal, words) =
    each((algae, "It has had your design's meals."), (pollen, "It can't have your design's meals."))
  tab.click(last_meal)
  expect tab.texts(css(".care .needs")) == [words]
  tab.click("Drop the aim")
  expect tab.count(css(".needs")) == 0
}

test "a double click raises one adult, who folds its wings and joins the light table" {
  tab = at_pond()
  tab.click(pollen)
  tab.double_click("Let it emerge")
  expect tab.is_visible("Saffron has emerged") and tab.is_visible("Generation 2, raised on 1 gold.")
  expect genes_in(tab, ".care")[1].starts_with("Front tint: azure, twice.")
  wait(4s)
  expect tab.is_visible(role(:img, "Saffron, with wings folded"))
  expect_folded_specimen(tab, "Saffron", saved_game(tab).book[5].wings())
  tab.click("Go to the light table")
  expect on_table(tab) == ["Saffron", "Wren"] and saved_game(tab).book.size == 6
  expect tab.is_visible("Generation 2, of Opal and Wren")
}

test "a new clutch doesn't displace a fed nymph without asking" {
  tab = at_pond()
  tab.click(pollen)
  tab.click("Light table")
  tab.click("Pair these two")
  tab.click("Cancel")
  expect saved_game(tab).has_fed_nymph()
  tab.click("Pair these two")
  tab.click("Pair anyway")
  expect tab.is_visible("It has room for 5 more meals.") and tab.count(css(".clutch li")) == 8
}

test "play goes on while storage is full, and all of it is saved once there's room" {
  tab = at_pond()
  tab.set_storage_full(true)
  for _ in 0..2 { tab.click(pollen) }
  expect tab.is_visible("Your changes couldn't be saved on this device.")
  tab.set_storage_full(false)
  tab.click(algae)
  expect saved_game(tab).swimming(0)?.diet == Diet { azure: 1, gold: 2 }
}

test "two tabs raise one nymph together, and it emerges only once" {
  first = at_pond()
  second = open_tab("/")
  second.click("Pond")
  first.click(pollen)
  second.click(algae)
  expect first.texts(css(".food small")) == ["1 eaten", "has no rose", "1 eaten"]
  first.click("Let it emerge")
  expect second.is_visible("Saffron has emerged") and not second.is_visible("Let it emerge")
}

test "a tab that missed a new clutch can't feed its nymph a pigment that it has no gene for" {
  var game = Game()
  game.pair([egg(true)])
  tab = open_game(game)
  tab.click("Pond")
  game.pair([egg(false)])
  miss(tab, game)
  tab.click("Feed bloodworm, for rose")
  expect saved_game(tab) == game and tab.is_disabled("Feed bloodworm, for rose")
}
