// How genes pass from two parents to their offspring.
import ./genes { Gene, Genome, WingGenes }

// For one gene, this says whether each parent passes on the first of its two copies.
pub data Toss { mother_gives_first: Bool, father_gives_first: Bool }

pub data WingLuck { pattern: Toss, tint: Toss, lean: Toss }

// The twelve coin tosses that decide one egg.
pub data Luck { front: WingLuck, back: WingLuck }

pub fn toss_coins() -> Luck {
  // Every coin is a draw of its own from two equally likely numbers, one for each face.
  claim before Random.below(faces) { faces == 2 }
  claim Random.below.calls.map(draw => draw.result == 0) == coins_of(result)

  Luck { front: toss_for_wings(), back: toss_for_wings() }
}

spec fn coins_of(luck: Luck) -> [Bool] {
  (front, back) = (luck.front, luck.back)
  [front.pattern, front.tint, front.lean, back.pattern, back.tint, back.lean].flat_map(it => [
    it.mother_gives_first,
    it.father_gives_first,
  ])
}

fn toss_for_wings() -> WingLuck { WingLuck { pattern: toss(), tint: toss(), lean: toss() } }

fn toss() -> Toss {
  Toss { mother_gives_first: Random.below(2) == 0, father_gives_first: Random.below(2) == 0 }
}

// The rule of inheritance: of each gene, one copy is the mother's and the other is the father's.
pub fn is_child_of(child: Genome, mother: Genome, father: Genome) -> Bool {
  inherits_wings(child.front, mother.front, father.front)
    and inherits_wings(child.back, mother.back, father.back)
}

fn inherits_wings(child: WingGenes, mother: WingGenes, father: WingGenes) -> Bool {
  inherits(child.pattern, mother.pattern, father.pattern)
    and inherits(child.tint, mother.tint, father.tint)
    and inherits(child.lean, mother.lean, father.lean)
}

fn inherits<T: Equal>(child: Gene<T>, mother: Gene<T>, father: Gene<T>) -> Bool {
  mother.has(child.from_mother) and father.has(child.from_father)
}

pub fn cross(mother: Genome, father: Genome, luck: Luck) -> Genome {
  claim is_child_of(result, mother, father)

  // Each coin decides one copy, and nothing else does.
  claim follows_coins(result.front, mother.front, father.front, luck.front)
  claim follows_coins(result.back, mother.back, father.back, luck.back)

  Genome {
    front: cross_wings(mother.front, father.front, luck.front),
    back: cross_wings(mother.back, father.back, luck.back),
  }
}

spec fn follows_coins(
  child: WingGenes,
  mother: WingGenes,
  father: WingGenes,
  luck: WingLuck,
) -> Bool {
  follows_toss(child.pattern, mother.pattern, father.pattern, luck.pattern)
    and follows_toss(child.tint, mother.tint, father.tint, luck.tint)
    and follows_toss(child.lean, mother.lean, father.lean, luck.lean)
}

spec fn follows_toss<T: Equal>(
  child: Gene<T>,
  mother: Gene<T>,
  father: Gene<T>,
  tossed: Toss,
) -> Bool {
  is_passed(child.from_mother, mother, tossed.mother_gives_first)
    and is_passed(child.from_father, father, tossed.father_gives_first)
}

spec fn is_passed<T: Equal>(allele: T, parent: Gene<T>, is_first: Bool) -> Bool {
  if is_first { allele == parent.from_mother } else { allele == parent.from_father }
}

fn cross_wings(mother: WingGenes, father: WingGenes, luck: WingLuck) -> WingGenes {
  WingGenes {
    pattern: cross_gene(mother.pattern, father.pattern, luck.pattern),
    tint: cross_gene(mother.tint, father.tint, luck.tint),
    lean: cross_gene(mother.lean, father.lean, luck.lean),
  }
}

fn cross_gene<T: Copy>(mother: Gene<T>, father: Gene<T>, tossed: Toss) -> Gene<T> {
  Gene {
    from_mother: if tossed.mother_gives_first { mother.from_mother } else { mother.from_father },
    from_father: if tossed.father_gives_first { father.from_mother } else { father.from_father },
  }
}

// A breeder would be stuck if some copy could never be passed on. So this shows that every child
// that the rule allows does hatch, for some fall of the coins.
pub proof fn every_child_can_hatch(child: Genome, mother: Genome, father: Genome) {
  claim if is_child_of(child, mother, father) {
    any luck: Luck { cross(mother, father, luck) == child }
  }

  needed = Luck {
    front: luck_for_wings(child.front, mother.front, father.front),
    back: luck_for_wings(child.back, mother.back, father.back),
  }

  prove if is_child_of(child, mother, father) { cross(mother, father, needed) == child }
}

spec fn luck_for_wings(child: WingGenes, mother: WingGenes, father: WingGenes) -> WingLuck {
  WingLuck {
    pattern: toss_for(child.pattern, mother.pattern, father.pattern),
    tint: toss_for(child.tint, mother.tint, father.tint),
    lean: toss_for(child.lean, mother.lean, father.lean),
  }
}

spec fn toss_for<T: Equal>(child: Gene<T>, mother: Gene<T>, father: Gene<T>) -> Toss {
  Toss {
    mother_gives_first: child.from_mother == mother.from_mother,
    father_gives_first: child.from_father == father.from_mother,
  }
}
