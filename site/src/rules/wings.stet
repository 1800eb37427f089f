// How genes and meals become four panes of glass.
//
// The two wings of a pair share their pigment out between them, shard by shard. So each holds
// scraps of the pair's pattern, and the pattern is whole only where one lies over the other.
import random
import ./blanks { Blank }
import ./cut
import ./genes { Genome, Look, WingGenes }
import ./light { Light, clear_glass }
import ./pigment { Diet, Pigment }
import ./shape { Outline, Point, Shape }

pub const degrees_in_lean_step = 4.0

// All of a shard has its `base` color, and the part that's inside the pattern has its `stain` too.
pub data Shard { outline: Outline, base: Light, stain: Light }

// One wing. When it's folded, it rests `lean` degrees clockwise from upright.
pub data Pane { shards: List<Shard>, pattern: Shape, lean: F64 }

pub data WingPair { left: Pane, right: Pane }

// Only `grow` can make these, so all wings come from genes and meals.
pub type Wings { pub readonly front: WingPair, pub readonly back: WingPair }

pub fn grow(genome: Genome, diet: Diet) -> Wings {
  claim is_grown_from(result.front, blanks.front, genome.front, diet)
  claim is_grown_from(result.back, blanks.back, genome.back, diet)

  Wings {
    front: stain_pair(blanks.front, genome.front.look(), diet),
    back: stain_pair(blanks.back, genome.back.look(), diet),
  }
}

// Both wings have the pattern that shows and the lean that the genes add up to. In every shard,
// they hold between them the stain of both copies of the tint gene, and no more.
pub spec fn is_grown_from(
  pair: WingPair,
  unstained: [Blank],
  genes: WingGenes,
  diet: Diet,
) -> Bool {
  (left, right) = (pair.left, pair.right)
  pattern = genes.shown_pattern().shape().moved(cut.heart_of_wing.x, cut.heart_of_wing.y)
  lean = 4.0 * F64(genes.lean.from_mother.steps + genes.lean.from_father.steps)
  identical(left.pattern, pattern)
    and identical(right.pattern, pattern)
    and identical(left.lean, lean)
    and identical(right.lean, lean)
    and left.shards.size == unstained.size
    and right.shards.size == unstained.size
    and (every i, blank in unstained {
      is_stained(
        left.shards[i],
        right.shards[i],
        blank,
        (genes.tint.from_mother, genes.tint.from_father),
        diet,
      )
    })
}

spec fn is_stained(
  left: Shard,
  right: Shard,
  blank: Blank,
  tints: (Pigment, Pigment),
  diet: Diet,
) -> Bool {
  first = diet.stain(tints.0, thickness: blank.thickness)
  second = diet.stain(tints.1, thickness: blank.thickness)
  identical(left.outline, blank.outline)
    and identical(right.outline, blank.outline)
    and left.base == blank.left_base
    and right.base == blank.right_base
    and left.stain.through(right.stain) == first.through(second)
    and (left.stain.is_no_brighter_than(first) or right.stain.is_no_brighter_than(first))
    and (left.stain.is_no_brighter_than(second) or right.stain.is_no_brighter_than(second))
}

fn stain_pair(pair: [Blank], look: Look, diet: Diet) -> WingPair {
  claim every genes: WingGenes {
    if genes.look() == look { is_grown_from(result, pair, genes, diet) }
  }

  pattern = look.pattern.shape().moved(cut.heart_of_wing.x, cut.heart_of_wing.y)
  lean = degrees_in_lean_step * F64(look.lean_steps)

  // The pattern seeds the dealing, so relatives that show the same one are scattered alike. Each
  // pigment is dealt by itself, so a wing with two has shards of either color and of their mix.
  var rng = random.new(Int(look.pattern))
  deals = Pigment.all.map(_ => deal(pair.size, edit rng))

  var left = List<Shard>(), right = List<Shard>()
  for i, blank in pair {
    invariant left.size == i and right.size == i
    invariant every done in 0..i {
      is_stained(left[done], right[done], pair[done], look.tints, diet)
    }

    var left_stain = clear_glass, right_stain = clear_glass
    for pigment in [look.tints.0, look.tints.1] {
      edit stain = if deals[Int(pigment)][i] { left_stain } else { right_stain }
      stain = stain.through(diet.stain(pigment, thickness: blank.thickness))
    }

    left.push(Shard { outline: blank.outline, base: blank.left_base, stain: left_stain })
    right.push(Shard { outline: blank.outline, base: blank.right_base, stain: right_stain })
  }

  WingPair {
    left: Pane { shards: left, pattern, lean },
    right: Pane { shards: right, pattern, lean },
  }
}

// Says for each shard whether the left wing gets it. Of every two in a row each wing gets one, so
// that neither can be dealt enough of the pattern to give it away.
fn deal(shard_count: Size, edit rng: random.Rng) -> List<Bool> {
  var goes_left = List<Bool>()
  while goes_left.size < shard_count {
    heads = rng.below(2) == 0
    goes_left.extend([heads, not heads])
  }

  goes_left
}

// The color that a pair's pattern has where its two wings overlap, in glass of middling thickness.
pub fn tint_of(genes: WingGenes, diet: Diet) -> Light {
  diet.stain(genes.tint.from_mother).through(diet.stain(genes.tint.from_father))
}

// The glass that this pane puts in the way at a spot, when it's folded.
pub fn Pane.glass_at(self, spot: Point) -> Light {
  spec place = spot.turned(-@lean)
  claim match @shards.find_where(it => it.outline.contains(place)) {
    none => result == clear_glass
    some(i) if @pattern.contains(place) => result == @shards[i].base.through(@shards[i].stain)
    some(i) => result == @shards[i].base
  }

  on_wing = spot.turned(-@lean)
  shard = @shards.first_where(it => it.outline.contains(on_wing)) else return clear_glass
  if @pattern.contains(on_wing) { shard.base.through(shard.stain) } else { shard.base }
}

pub fn Pane.covers(self, spot: Point) -> Bool { cut.outline.contains(spot.turned(-@lean)) }
