import ./genes { both, gene }

const mixed = WingGenes {
  pattern: gene(:orb, :moon),
  tint: gene(:azure, :rose),
  lean: gene(:left, :right),
}

const plain = WingGenes { pattern: both(:star), tint: both(:gold), lean: both(:upright) }
const hybrid = Genome { front: mixed, back: mixed }
const purebred = Genome { front: plain, back: plain }

test "a copy of one parent isn't a child of both" {
  expect not is_child_of(hybrid, hybrid, purebred)
  expect not is_child_of(purebred, hybrid, purebred)
}

test "all twelve coins are tossed apart, so two hybrids have thousands of different eggs" {
  eggs = List.filled_by(4096, _ => cross(hybrid, hybrid, toss_coins()))

  // Drawing 4,096 times from 4,096 equally likely eggs finds about 2,590. Eleven coins can't.
  expect 2450 < Set.of(eggs).size < 2730
}
