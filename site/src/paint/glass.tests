// These check that what's on the screen is the picture that the rules work out and collectors
// judge.
import json
import test_tabs { BrowserTab, role, wait }
import ../rules/collectors { regulars }
import ../rules/game { Game }
import ../rules/genes { Genome, both, gene, wing_genes }
import ../rules/picture { light_at, spots }
import ../rules/samples { game_with_one_emblem }
import ../rules/shape { Point, point }
import ../steps { open_game }
import ../rules/wings { grow }

with test_tabs

// Its two pairs have mixed tints, patterns with no symmetry between them, and different leans.
const awkward = Genome {
  front: wing_genes(both(:moon), gene(:rose, :azure), lean: both(:right)),
  back: wing_genes(gene(:tide, :night), gene(:gold, :azure), lean: gene(:left, :upright)),
}

// Opens a new game in which Selene has been given other genes.
fn open_with(genome: Genome) -> BrowserTab {
  saved = json.encode(Game()).replace(json.encode(Game().book[0].genome), json.encode(genome))
  open_game(json.decode<Game>(saved))
}

// Whether a spot is well away from the veins and from the edge of any pattern.
fn is_in_the_clear(wings: Wings, spot: Point) -> Bool {
  around = List
    .filled_by(12, i => point(0.0, 1.6).turned(30.0 * F64(i)))
    .map(it => point(spot.x + it.x, spot.y + it.y))
  [wings.front.left, wings.back.left].all(
    pane => around.all(near => piece_at(pane, near) == piece_at(pane, spot))
  )
}

fn piece_at(pane: Pane, spot: Point) -> (Int?, Bool) {
  on_wing = spot.turned(-pane.lean)
  (pane.shards.find_where(shard => shard.outline.contains(on_wing)), pane.pattern.contains(on_wing))
}

// Compares a canvas that's `span` high around `center_y` with the rules, all over the wings.
fn expect_drawn(tab: BrowserTab, label: Str, wings: Wings, center_y: F64, span: F64) {
  canvas = role(:img, label)
  box = tab.bounding_box(canvas)
  zoom = box.height / span
  tried = spots.filter(spot => wings.front.left.covers(spot) and is_in_the_clear(wings, spot))
  expect tried.size > 40
  for i in 0..40 {
    spot = tried[i * tried.size / 40]
    seen = tab.color_at(
      canvas,
      box.width / 2.0 + spot.x * zoom,
      box.height / 2.0 + (spot.y - center_y) * zoom,
    )
    expect Light { red: seen.r, green: seen.g, blue: seen.b }.distance(light_at(wings, spot)) <= 4
  }
}

test "four panes that fold on the canvas make the picture that's judged" {
  tab = open_with(awkward)
  tab.click("Fold Selene's wings")
  wait(3s)
  wings = grow(awkward, Game().book[0].diet)
  expect_drawn(tab, "Selene, with wings folded", wings, -62.0, 152.0)
}

test "a pattern's holes are left clear" {
  haloed = Genome { ..awkward, back: wing_genes(both(:halo), both(:rose)) }
  tab = open_with(haloed)
  tab.type("How far Selene's wings are folded", "100")
  expect_drawn(tab, "Selene, with wings folded", grow(haloed, Game().book[0].diet), -62.0, 152.0)
}

test "each perch shows its own damselfly's picture" {
  tab = open_game(Game())
  for fly in Game().book {
    expect_drawn(tab, "{fly.name}'s picture", fly.wings(), -68.0, 132.0)
  }
}

test "the emblem on show is the one that's judged against, and it changes with the collector" {
  tab = open_game(Game())
  expect_drawn(tab, "The emblem", regulars[0].emblem.wings(), -68.0, 132.0)
  tab.store(:local, "game", json.encode(game_with_one_emblem()))
  expect_drawn(tab, "The emblem", regulars[1].emblem.wings(), -68.0, 132.0)
}
