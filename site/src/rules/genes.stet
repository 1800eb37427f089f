// What a damselfly inherits. It has six genes, and two copies of each.
import json { Json }
import ./pattern { Pattern }
import ./pigment { Pigment }

// Each copy of a lean gene tips the resting wings a step to one side, or leaves them upright.
pub table Lean | steps: Int {
  left         | -1
  upright      | 0
  right        | 1
}

pub Lean is Json

pub data Gene<T> { from_mother: T, from_father: T }

pub Gene<T: Json> is Json

// The genes for one pair of wings.
pub data WingGenes is Json { pattern: Gene<Pattern>, tint: Gene<Pigment>, lean: Gene<Lean> }

pub data Genome is Json { front: WingGenes, back: WingGenes }

pub fn gene<T>(take from_mother: T, take from_father: T) -> Gene<T> {
  Gene { from_mother, from_father }
}

pub fn both<T: Copy>(allele: T) -> Gene<T> { gene(allele, allele) }

pub fn wing_genes(
  pattern: Gene<Pattern>,
  tint: Gene<Pigment>,
  lean: Gene<Lean> = both(:upright),
) -> WingGenes {
  WingGenes { pattern, tint, lean }
}

pub fn Gene.has<T: Equal>(self, allele: T) -> Bool {
  @from_mother == allele or @from_father == allele
}

// Whether any of the four copies of a tint gene makes this pigment.
pub fn Genome.makes(self, pigment: Pigment) -> Bool {
  claim result
    == [
      @front.tint.from_mother,
      @front.tint.from_father,
      @back.tint.from_mother,
      @back.tint.from_father,
    ].has(pigment)

  @front.tint.has(pigment) or @back.tint.has(pigment)
}

// Of the two patterns, only the more dominant shows.
pub fn WingGenes.shown_pattern(self) -> Pattern {
  claim result == @pattern.from_mother or result == @pattern.from_father
  claim Int(result) <= Int(@pattern.from_mother) and Int(result) <= Int(@pattern.from_father)

  (first, second) = (@pattern.from_mother, @pattern.from_father)
  if Int(first) <= Int(second) { first } else { second }
}

// The other copy, which may be the same pattern again.
pub fn WingGenes.second_pattern(self) -> Pattern {
  if @shown_pattern() == @pattern.from_mother { @pattern.from_father } else { @pattern.from_mother }
}

// The two copies of the lean gene add up. A positive number is to the right.
pub fn WingGenes.lean_steps(self) -> Int { @lean.from_mother.steps + @lean.from_father.steps }

// All that shows of a pair's genes. It doesn't say which parent gave which tint.
pub data Look { pattern: Pattern, tints: (Pigment, Pigment), lean_steps: Int }

pub fn WingGenes.look(self) -> Look {
  (a, b) = (@tint.from_mother, @tint.from_father)
  Look {
    pattern: @shown_pattern(),
    tints: if Int(a) <= Int(b) { (a, b) } else { (b, a) },
    lean_steps: @lean_steps(),
  }
}

pub fn Genome.looks_like(self, other: Genome) -> Bool {
  claim result == (show_alike(@front, other.front) and show_alike(@back, other.back))

  @front.look() == other.front.look() and @back.look() == other.back.look()
}

// Neither a hidden pattern nor which parent gave a copy makes any difference.
spec fn show_alike(a: WingGenes, b: WingGenes) -> Bool {
  a.shown_pattern() == b.shown_pattern()
    and (a.tint == b.tint or a.tint == gene(b.tint.from_father, b.tint.from_mother))
    and a.lean_steps() == b.lean_steps()
}
