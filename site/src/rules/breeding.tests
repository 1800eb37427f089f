import ./genes { both, gene }

const mixed = WingGenes {
  pattern: gene(:orb, :moon),
  tint: gene(:azure, :rose),
  lean: gene(:left, :right),
}

const plain = WingGenes { pattern: both(:star), tint: both(:gold), lean: both(:upright) }
const hybrid = Genome { front: mixed, back: mixed }
const purebred = Genome { front: plain, back: plain }

test "a copy of one parent isn't a child of both" {
  expect not is_child_of(hybrid, hybrid, purebred)
  expect not is_child_of(purebred, hybrid, purebred)
}

test "all twelve coins are tossed apart, so two hybrids have thousands of different eggs" {
  eggs = List.filled_by(4096, _ => cross(hybrid, hybrid, toss_coins()))

  // Drawing 4,096 times from 4,096 equally likely eggs finds about 2,590. Eleven coins can't.
  expect 2450 < Set.of(eggs).size < 2730
}

test "each parent passes on either copy of every gene half of the time" {
  var firsts = [0; 12]
  for _ in 0..10_000 {
    egg = cross(hybrid, hybrid, toss_coins())
    for i, is_first in first_copies_in(egg.front) + first_copies_in(egg.back) {
      if is_first { firsts[i] += 1 }
    }
  }

  // Fair coins stray from 5,000 by about 50. One that lands 5 times in 9 would stray by 555.
  expect firsts.all(count => 4780 < count < 5220)
}

fn first_copies_in(genes: WingGenes) -> List<Bool> {
  [
    genes.pattern.from_mother == :orb, genes.pattern.from_father == :orb,
    genes.tint.from_mother == :azure, genes.tint.from_father == :azure,
    genes.lean.from_mother == :left, genes.lean.from_father == :left,
  ]
}
