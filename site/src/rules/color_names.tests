import ./cut
import ./genes { Genome }
import ./picture { light_at, spots }
import ./pigment { Diet }
import ./shape { Point }
import ./wings { Pane, grow }

// A bead is colored glass, whatever the pattern.
fn is_stained_at(pane: Pane, spot: Point) -> Bool {
  place = spot.turned(-pane.lean)
  cut.beads.any(it => it.contains(place))
    or (cut.shards.any(it => it.contains(place)) and pane.pattern.contains(place))
}

// A meal only deepens a stain, so unfed wings are the hardest to tell.
test "a spot's color says whether it's bare, whatever the genes" (genome: Genome) {
  set_time_limit(120s)
  wings = grow(genome, Diet {})
  for spot in spots {
    is_stained = is_stained_at(wings.front.left, spot) or is_stained_at(wings.back.left, spot)
    expect is_bare(light_at(wings, spot)) == not is_stained
  }
}
