// The picture that appears when a lamp shines through four folded wings.
import ./blanks { Blank }
import ./cut
import ./genes { Genome, WingGenes }
import ./light { Light, lamp }
import ./pigment { Diet }
import ./shape { Point, point }
import ./wings { Pane, WingPair, Wings, degrees_in_lean_step, grow, is_grown_from }

pub const spot_spacing = 2.4

// A picture is looked at in these spots, which are all over the area that folded wings can reach.
pub const spots: List<Point> = lay_out_spots()

fn lay_out_spots() -> List<Point> {
  var found = List<Point>()
  for row in 2..64 {
    for column in -22..22 {
      stagger = if row % 2 == 0 { 0.25 } else { 0.75 }
      spot = point(F64(column) + stagger, F64(row) * -0.866).scaled(spot_spacing)
      if is_in_reach(spot) { found.push(spot) }
    }
  }

  found
}

fn is_in_reach(spot: Point) -> Bool {
  [-2.0, 0.0, 2.0].any(steps => cut.outline.contains(spot.turned(steps * degrees_in_lean_step)))
}

// The light at each of the spots, and whether any wing is there. Only `fold` can make one, so
// every picture comes from wings.
pub type Picture { pub readonly lights: List<Light>, pub readonly is_glazed: List<Bool> }
  claim @lights.size == spots.size and @is_glazed.size == spots.size

pub fn fold(wings: Wings) -> Picture {
  claim every i, spot in spots { result.lights[i] == light_at(wings, spot) }

  Picture {
    lights: spots.map(spot => light_at(wings, spot)),
    is_glazed: spots.map(spot => wings.front.left.covers(spot) or wings.back.left.covers(spot)),
  }
}

pub fn light_at(wings: Wings, spot: Point) -> Light {
  spec panes = [wings.back.left, wings.back.right, wings.front.left, wings.front.right]

  // Overlapping never adds light, so the picture is no brighter than any one of its panes.
  claim every pane in panes { result.is_no_brighter_than(pane.glass_at(spot)) }

  // It's what's left of the lamp after all four panes, and nothing else.
  spec glass = panes.map(pane => pane.glass_at(spot))
  claim result == glass[0].through(glass[1]).through(glass[2]).through(glass[3])

  lamp
    .through(wings.back.left.glass_at(spot))
    .through(wings.back.right.glass_at(spot))
    .through(wings.front.left.glass_at(spot))
    .through(wings.front.right.glass_at(spot))
}

// Neither parent's tint is ever lost from the picture. Wherever a pair's pattern lies, the picture
// is at least as dark as the stain of each copy.
pub proof fn both_copies_of_a_tint_show(genome: Genome, diet: Diet, spot: Point) {
  claim if grow(genome, diet) returns wings and light_at(wings, spot) returns light {
    shows_both_copies(light, spot, wings.front.left, blanks.front, genome.front, diet)
      and shows_both_copies(light, spot, wings.back.left, blanks.back, genome.back, diet)
  }

  if grow(genome, diet) returns wings and light_at(wings, spot) returns light {
    a_pair_shows_both_copies(light, spot, wings.front, blanks.front, genome.front, diet)
    a_pair_shows_both_copies(light, spot, wings.back, blanks.back, genome.back, diet)
  }
}

spec fn shows_both_copies(
  light: Light,
  spot: Point,
  pane: Pane,
  unstained: [Blank],
  genes: WingGenes,
  diet: Diet,
) -> Bool {
  place = spot.turned(-pane.lean)
  if not pane.pattern.contains(place) { return true }
  i = unstained.find_where(it => it.outline.contains(place)) else return true
  thickness = unstained[i].thickness
  light.is_no_brighter_than(diet.stain(genes.tint.from_mother, thickness: thickness))
    and light.is_no_brighter_than(diet.stain(genes.tint.from_father, thickness: thickness))
}

proof fn a_pair_shows_both_copies(
  light: Light,
  spot: Point,
  pair: WingPair,
  unstained: [Blank],
  genes: WingGenes,
  diet: Diet,
) {
  require is_grown_from(pair, unstained, genes, diet)
  require light.is_no_brighter_than(pair.left.glass_at(spot))
  require light.is_no_brighter_than(pair.right.glass_at(spot))
  claim shows_both_copies(light, spot, pair.left, unstained, genes, diet)

  // The spot is in the same shard of both wings.
  place = spot.turned(-pair.left.lean)
  found = unstained.find_where(it => it.outline.contains(place))
  prove pair.left.shards.find_where(it => it.outline.contains(place)) == found
  prove pair.right.shards.find_where(it => it.outline.contains(place)) == found
}
