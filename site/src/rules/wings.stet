// How genes and meals become four panes of glass.
//
// The two wings of a pair share their pigment out between them, shard by shard. So each holds
// scraps of the pair's pattern, and the pattern is whole only where one lies over the other.
import random
import ./cut
import ./genes { Genome, WingGenes }
import ./light { Light, clear_glass }
import ./pigment { Diet, Pigment }
import ./shape { Outline, Point, Shape }

pub const degrees_in_lean_step = 6.0

// All of a shard has its `base` color, and the part that's inside the pattern has its `stain` too.
pub data Shard { outline: Outline, base: Light, stain: Light }

// One wing. When it's folded, it rests `lean` degrees clockwise from upright.
pub data Pane { shards: List<Shard>, pattern: Shape, lean: F64 }

pub data WingPair { left: Pane, right: Pane }

// Only `grow` can make these, so all wings come from genes and meals.
pub type Wings { pub readonly front: WingPair, pub readonly back: WingPair }

// Every shard has a fleck of each of these, in one of the four panes. They make spread wings
// motley, and they add up to the same ivory everywhere once the wings are folded.
const front_flecks = [
  Light { red: 226, green: 252, blue: 255 },
  Light { red: 255, green: 228, blue: 244 },
  Light { red: 255, green: 252, blue: 214 },
]

pub fn grow(genome: Genome, diet: Diet) -> Wings {
  Wings {
    front: grow_pair(genome.front, diet, front_flecks),
    back: grow_pair(genome.back, diet, []),
  }
}

fn grow_pair(genes: WingGenes, diet: Diet, flecks: [Light]) -> WingPair {
  shown = genes.shown_pattern()
  pattern = shown.shape().moved(cut.heart_of_wing.x, cut.heart_of_wing.y)
  lean = degrees_in_lean_step * F64(genes.lean_steps())
  stains = stains_of(genes, diet)

  // The pattern seeds the sharing, so relatives that show the same one are scattered alike.
  var rng = random.new(Int(shown))
  var left = List<Shard>(), right = List<Shard>()
  for outline in cut.shards {
    bases = share_out(flecks, edit rng)
    stained = share_out(stains, edit rng)
    left.push(Shard { outline, base: bases.0, stain: stained.0 })
    right.push(Shard { outline, base: bases.1, stain: stained.1 })
  }

  WingPair {
    left: Pane { shards: left, pattern, lean },
    right: Pane { shards: right, pattern, lean },
  }
}

// The glass that each pigment makes. Two copies of one pigment stay together, and are twice as
// deep.
fn stains_of(genes: WingGenes, diet: Diet) -> List<Light> {
  (first, second) = (diet.stain(genes.tint.from_mother), diet.stain(genes.tint.from_father))
  if first == second { [first.through(second)] } else { [first, second] }
}

// Gives each color to the left pane or to the right one, and returns the glass that each then has.
fn share_out(colors: [Light], edit rng: random.Rng) -> (Light, Light) {
  var left = clear_glass, right = clear_glass
  for color in colors {
    if rng.below(2) == 0 { left = left.through(color) } else { right = right.through(color) }
  }

  (left, right)
}

// The glass that this pane puts in the way at a spot, when it's folded.
pub fn Pane.glass_at(self, spot: Point) -> Light {
  on_wing = spot.turned(-@lean)
  shard = @shards.first_where(it => it.outline.contains(on_wing)) else return clear_glass
  if @pattern.contains(on_wing) { shard.base.through(shard.stain) } else { shard.base }
}
