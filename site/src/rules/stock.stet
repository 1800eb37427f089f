// What the wild damselflies in a stud book can give their descendants.
must only panic explicitly

import ./damselfly { Damselfly }
import ./genes { Gene, Genome, Lean, WingGenes, gene }
import ./pattern { Pattern }
import ./pigment { Pigment }
import ./sketch { Sketch, Steps, WingSketch }
import ./traits { Trait, Wing, genes_for }

pub fn gives_pattern(book: [Damselfly], wing: Wing, pattern: Pattern) -> Bool {
  book.any(fly => fly.is_wild() and genes_for(fly.genome, wing).pattern.has(pattern))
}

pub fn gives_tint(book: [Damselfly], wing: Wing, pigment: Pigment) -> Bool {
  book.any(fly => fly.is_wild() and genes_for(fly.genome, wing).tint.has(pigment))
}

// One wild copy can be taken twice, since it can come down through both parents.
pub fn gives_lean(book: [Damselfly], wing: Wing, steps: Steps) -> Bool {
  Lean.all.any(
    a => Lean.all.any(
      b => a.steps + b.steps == steps and carries(book, wing, a) and carries(book, wing, b)
    )
  )
}

fn carries(book: [Damselfly], wing: Wing, lean: Lean) -> Bool {
  book.any(fly => fly.is_wild() and genes_for(fly.genome, wing).lean.has(lean))
}

// The first of a sketch's traits that the wild stock can't give, if there is one.
pub fn unstocked(book: [Damselfly], sketch: Sketch) -> Trait? {
  claim (result is none) == can_breed(book, sketch)

  for wing in [Wing.front, Wing.back] {
    side = sketch.side(wing)
    if not gives_pattern(book, wing, side.pattern) { return Trait { wing, aspect: :pattern } }
    if not gives_tint(book, wing, side.first_tint) or not gives_tint(book, wing, side.second_tint) {
      return Trait { wing, aspect: :tint }
    }

    if not gives_lean(book, wing, side.lean_steps) { return Trait { wing, aspect: :lean } }
  }

  none
}

pub fn can_breed(book: [Damselfly], sketch: Sketch) -> Bool {
  gives_side(book, :front, sketch.front) and gives_side(book, :back, sketch.back)
}

fn gives_side(book: [Damselfly], wing: Wing, side: WingSketch) -> Bool {
  gives_pattern(book, wing, side.pattern)
    and gives_tint(book, wing, side.first_tint)
    and gives_tint(book, wing, side.second_tint)
    and gives_lean(book, wing, side.lean_steps)
}

pub proof fn newcomers_take_nothing_away(before: [Damselfly], after: [Damselfly], sketch: Sketch) {
  require after.starts_with(before)
  claim if can_breed(before, sketch) { can_breed(after, sketch) }
}

// A sketch is allowed just when some damselfly could show it with nothing but wild copies of genes.
pub proof fn allows_just_what_wild_copies_can_show(book: [Damselfly], sketch: Sketch) {
  claim can_breed(book, sketch) == (any genome: Genome {
    genome.looks_like(sketch.genome()) and has_wild_copies(genome, book)
  })

  found = Genome {
    front: wild_genes(book, :front, sketch.front),
    back: wild_genes(book, :back, sketch.back),
  }

  prove if can_breed(book, sketch) {
    found.looks_like(sketch.genome()) and has_wild_copies(found, book)
  }

  prove every genome: Genome {
    if genome.looks_like(sketch.genome()) and has_wild_copies(genome, book) {
      can_breed(book, sketch)
    }
  }
}

spec fn has_wild_copies(genome: Genome, book: [Damselfly]) -> Bool {
  (front, back) = (genome.front, genome.back)
  is_wild_gene(front.pattern, book, it => it.front.pattern)
    and is_wild_gene(front.tint, book, it => it.front.tint)
    and is_wild_gene(front.lean, book, it => it.front.lean)
    and is_wild_gene(back.pattern, book, it => it.back.pattern)
    and is_wild_gene(back.tint, book, it => it.back.tint)
    and is_wild_gene(back.lean, book, it => it.back.lean)
}

spec fn is_wild_gene<T: Equal>(
  copies: Gene<T>,
  book: [Damselfly],
  of: fn(Genome) -> Gene<T>,
) -> Bool {
  (any fly in book {
    fly.parents is none and of(fly.genome).has(copies.from_mother)
  })
    and (any fly in book {
      fly.parents is none and of(fly.genome).has(copies.from_father)
    })
}

// Where no wild copy is upright, a left and a right have to cancel.
spec fn wild_genes(book: [Damselfly], wing: Wing, side: WingSketch) -> WingGenes {
  if side.lean_steps != 0 or carries(book, wing, :upright) { return side.genes() }
  WingGenes { ..side.genes(), lean: gene(:left, :right) }
}
