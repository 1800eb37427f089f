// How genes pass from two parents to their offspring.
import ./genes { Gene, Genome, WingGenes }

// For one gene, this says whether each parent passes on the first of its two copies.
pub data Toss { mother_gives_first: Bool, father_gives_first: Bool }

pub data WingLuck { pattern: Toss, tint: Toss, lean: Toss }

// The twelve coin tosses that decide one egg.
pub data Luck { front: WingLuck, back: WingLuck }

pub fn toss_coins() -> Luck { Luck { front: toss_for_wings(), back: toss_for_wings() } }

fn toss_for_wings() -> WingLuck { WingLuck { pattern: toss(), tint: toss(), lean: toss() } }

fn toss() -> Toss {
  Toss { mother_gives_first: Random.below(2) == 0, father_gives_first: Random.below(2) == 0 }
}

// The rule of inheritance: of each gene, one copy is the mother's and the other is the father's.
pub fn is_child_of(child: Genome, mother: Genome, father: Genome) -> Bool {
  inherits_wings(child.front, mother.front, father.front)
    and inherits_wings(child.back, mother.back, father.back)
}

fn inherits_wings(child: WingGenes, mother: WingGenes, father: WingGenes) -> Bool {
  inherits(child.pattern, mother.pattern, father.pattern)
    and inherits(child.tint, mother.tint, father.tint)
    and inherits(child.lean, mother.lean, father.lean)
}

fn inherits<T: Equal>(child: Gene<T>, mother: Gene<T>, father: Gene<T>) -> Bool {
  mother.has(child.from_mother) and father.has(child.from_father)
}

pub fn cross(mother: Genome, father: Genome, luck: Luck) -> Genome {
  claim is_child_of(result, mother, father)

  Genome {
    front: cross_wings(mother.front, father.front, luck.front),
    back: cross_wings(mother.back, father.back, luck.back),
  }
}

fn cross_wings(mother: WingGenes, father: WingGenes, luck: WingLuck) -> WingGenes {
  WingGenes {
    pattern: cross_gene(mother.pattern, father.pattern, luck.pattern),
    tint: cross_gene(mother.tint, father.tint, luck.tint),
    lean: cross_gene(mother.lean, father.lean, luck.lean),
  }
}

fn cross_gene<T: Copy>(mother: Gene<T>, father: Gene<T>, tossed: Toss) -> Gene<T> {
  Gene {
    from_mother: if tossed.mother_gives_first { mother.from_mother } else { mother.from_father },
    from_father: if tossed.father_gives_first { father.from_mother } else { father.from_father },
  }
}

// A breeder would be stuck if some copy could never be passed on. So this shows that every child
// that the rule allows does hatch, for some fall of the coins.
pub proof fn every_child_can_hatch(child: Genome, mother: Genome, father: Genome) {
  claim if is_child_of(child, mother, father) {
    any luck: Luck { cross(mother, father, luck) == child }
  }

  needed = Luck {
    front: luck_for_wings(child.front, mother.front, father.front),
    back: luck_for_wings(child.back, mother.back, father.back),
  }

  prove if is_child_of(child, mother, father) { cross(mother, father, needed) == child }
}

spec fn luck_for_wings(child: WingGenes, mother: WingGenes, father: WingGenes) -> WingLuck {
  WingLuck {
    pattern: toss_for(child.pattern, mother.pattern, father.pattern),
    tint: toss_for(child.tint, mother.tint, father.tint),
    lean: toss_for(child.lean, mother.lean, father.lean),
  }
}

spec fn toss_for<T: Equal>(child: Gene<T>, mother: Gene<T>, father: Gene<T>) -> Toss {
  Toss {
    mother_gives_first: child.from_mother == mother.from_mother,
    father_gives_first: child.from_father == father.from_mother,
  }
}
