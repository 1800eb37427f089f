// These check that what's on the screen is the picture that the rules work out and collectors
// judge.
import json
import test_tabs { BrowserTab, role, wait }
import ../rules/collectors { regulars }
import ../rules/game { Game }
import ../rules/genes { Genome, both, gene, wing_genes }
import ../rules/pattern { Pattern }
import ../rules/pigment { Diet, Pigment }
import ../rules/sample_saves { forge }
import ../rules/samples { game_with_moon_nymph, game_with_one_emblem }
import ../steps { open_game, saved_game }
import ../rules/wings { grow }
import ./pixels { expect_folded_specimen, expect_pads, expect_portrait, expect_spread_specimen }

with test_tabs

// Its two pairs have mixed tints, patterns with no symmetry between them, and different leans.
const awkward = Genome {
  front: wing_genes(both(:moon), gene(:rose, :azure), lean: both(:right)),
  back: wing_genes(gene(:tide, :night), gene(:gold, :azure), lean: gene(:left, :upright)),
}

// Opens a new game in which Selene has been given other genes.
fn open_with(genome: Genome) -> BrowserTab {
  saved = forge(Game(), json.encode(Game().book[0].genome), json.encode(genome))
  open_game(json.decode<Game>(saved))
}

test "four panes that fold on the canvas make the picture that's judged" {
  tab = open_with(awkward)
  tab.click("Fold Selene's wings")
  wait(3s)
  wings = grow(awkward, Game().book[0].diet)
  expect_folded_specimen(tab, "Selene", wings)
}

test "spread wings show the four panes that fold into that picture" {
  tab = open_with(awkward)
  expect_spread_specimen(tab, "Selene", grow(awkward, Game().book[0].diet))
  expect_spread_specimen(tab, "Marigold", Game().book[1].wings())
}

test "a pattern's holes are left clear" {
  haloed = Genome { ..awkward, back: wing_genes(both(:halo), both(:rose)) }
  tab = open_with(haloed)
  tab.type("How far Selene's wings are folded", "100")
  expect_folded_specimen(tab, "Selene", grow(haloed, Game().book[0].diet))
}

test "each perch shows its own damselfly's picture" {
  tab = open_game(Game())
  wait(1s)
  for fly in Game().book {
    expect_portrait(tab, role(:img, "{fly.name}'s picture"), fly.wings())
  }
}

test "a nymph's wing pads are the panes that it would emerge with" {
  tab = open_game(game_with_moon_nymph())
  tab.set_reduced_motion(true)
  tab.click("Pond")
  tab.click("Feed pollen, for gold")
  wait(1s)
  nymph = saved_game(tab).swimming(0) else panic("it's gone")
  expect_pads(tab, grow(nymph.genome, nymph.diet))
}

test "the emblem on show is the one that's judged against, and it changes with the collector" {
  tab = open_game(Game())
  expect_portrait(tab, role(:img, "The emblem"), regulars[0].emblem.wings())
  tab.store(:unsent, "game", json.encode(game_with_one_emblem()))
  expect_portrait(tab, role(:img, "The emblem"), regulars[1].emblem.wings())
}

test "the field guide shows each pattern under its own name" {
  set_time_limit(120s)
  tab = open_game(Game())
  tab.click("Field guide")
  for pattern in Pattern.all {
    genes =
      wing_genes(both(pattern), both(if pattern.is_figure { Pigment.rose } else { Pigment.azure }))
    wings = grow(Genome { front: genes, back: genes }, Diet {})
    expect_portrait(tab, role(:img, "The {pattern.name} pattern"), wings)
  }
}
