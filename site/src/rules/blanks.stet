// The glass of a wing before its pattern is stained in, which is the same in every damselfly.
import random
import ./cut
import ./light { Light, clear_glass }
import ./pigment { Thickness }
import ./shape { Outline }

// One piece of a pair of wings, and its color in each of the two.
pub data Blank { outline: Outline, left_base: Light, right_base: Light, thickness: Thickness }

pub const front: List<Blank> = cast_pair(left_pane: 0, seed: 1)
pub const back: List<Blank> = cast_pair(left_pane: 2, seed: 2)

// In each shard, each of these flecks is in one of the four panes. They make spread wings motley,
// and add up to an even ivory when all four rest at one angle.
const flecks = [
  Light { red: 230, green: 253, blue: 255 },
  Light { red: 255, green: 229, blue: 247 },
  Light { red: 255, green: 253, blue: 210 },
]

// Each bead is one of these. Four of them together are dark, and frame the picture.
const bead_colors = [
  Light { red: 105, green: 205, blue: 248 },
  Light { red: 248, green: 125, blue: 190 },
  Light { red: 255, green: 215, blue: 95 },
  Light { red: 130, green: 220, blue: 165 },
  Light { red: 180, green: 145, blue: 240 },
]

// The four panes are numbered from 0, and a pair's right pane is the one after its left.
fn cast_pair(left_pane: Size, seed: Int) -> List<Blank> {
  var rng = random.new(seed)
  var blanks = List<Blank>()
  for i, outline in cut.shards {
    (left_base, right_base) = (flecked(i, left_pane), flecked(i, left_pane + 1))
    blanks.push(Blank { outline, left_base, right_base, thickness: rng.below(3) })
  }

  for i, outline in cut.beads {
    (left_base, right_base) = (bead(i, left_pane), bead(i, left_pane + 1))
    blanks.push(Blank { outline, left_base, right_base, thickness: 0 })
  }

  blanks
}

// Every pane draws the same numbers for a shard, so each fleck lands in exactly one of them.
fn flecked(shard: Size, pane: Size) -> Light {
  var rng = random.new(shard)
  var glass = clear_glass
  for fleck in flecks {
    if rng.below(4) == pane { glass = glass.through(fleck) }
  }

  glass
}

fn bead(position: Size, pane: Size) -> Light {
  bead_colors[(2 * position + pane) % bead_colors.size]
}
