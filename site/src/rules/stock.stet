// What the wild damselflies in a stud book can give their descendants.
must only panic explicitly

import ./damselfly { Damselfly }
import ./genes { Lean }
import ./pattern { Pattern }
import ./pigment { Pigment }
import ./sketch { Sketch, Steps, WingSketch }
import ./traits { Trait, Wing, genes_for }

pub fn gives_pattern(book: [Damselfly], wing: Wing, pattern: Pattern) -> Bool {
  book.any(fly => fly.is_wild() and genes_for(fly.genome, wing).pattern.has(pattern))
}

pub fn gives_tint(book: [Damselfly], wing: Wing, pigment: Pigment) -> Bool {
  book.any(fly => fly.is_wild() and genes_for(fly.genome, wing).tint.has(pigment))
}

// One wild copy can be taken twice, since it can come down through both parents.
pub fn gives_lean(book: [Damselfly], wing: Wing, steps: Steps) -> Bool {
  Lean.all.any(
    a => Lean.all.any(
      b => a.steps + b.steps == steps and carries(book, wing, a) and carries(book, wing, b)
    )
  )
}

fn carries(book: [Damselfly], wing: Wing, lean: Lean) -> Bool {
  book.any(fly => fly.is_wild() and genes_for(fly.genome, wing).lean.has(lean))
}

// The first of a sketch's traits that the wild stock can't give, if there is one.
pub fn unstocked(book: [Damselfly], sketch: Sketch) -> Trait? {
  claim (result is none) == can_breed(book, sketch)

  for wing in [Wing.front, Wing.back] {
    side = sketch.side(wing)
    if not gives_pattern(book, wing, side.pattern) { return Trait { wing, aspect: :pattern } }
    if not gives_tint(book, wing, side.first_tint) or not gives_tint(book, wing, side.second_tint) {
      return Trait { wing, aspect: :tint }
    }

    if not gives_lean(book, wing, side.lean_steps) { return Trait { wing, aspect: :lean } }
  }

  none
}

pub fn can_breed(book: [Damselfly], sketch: Sketch) -> Bool {
  gives_side(book, :front, sketch.front) and gives_side(book, :back, sketch.back)
}

fn gives_side(book: [Damselfly], wing: Wing, side: WingSketch) -> Bool {
  gives_pattern(book, wing, side.pattern)
    and gives_tint(book, wing, side.first_tint)
    and gives_tint(book, wing, side.second_tint)
    and gives_lean(book, wing, side.lean_steps)
}
