// A sketch: the six traits and the meals of a damselfly that the player imagines.
must only panic explicitly

import json { Json }
import ./damselfly { Damselfly }
import ./genes { Gene, Genome, Lean, WingGenes, both, gene, wing_genes }
import ./pattern { Pattern }
import ./picture { fold }
import ./pigment { Diet, Pigment }
import ./traits { Wing }
import ./wings { grow }

// What two copies of a lean gene can add up to. A positive number is to the right.
pub type Steps = Int where -2 <= it <= 2

// The tints stay in the order that they were chosen in, which makes no difference to the wings.
pub data WingSketch is Json {
  pattern: Pattern,
  first_tint: Pigment,
  second_tint: Pigment,
  lean_steps: Steps,
}

pub fn WingSketch.has(self, pigment: Pigment) -> Bool {
  @first_tint == pigment or @second_tint == pigment
}

// The plainest genes that show these traits, with no pattern hidden and no leans that cancel.
pub fn WingSketch.genes(self) -> WingGenes {
  claim result.pattern == both(@pattern) and result.tint == gene(@first_tint, @second_tint)
  claim result.lean_steps() == @lean_steps

  wing_genes(both(@pattern), gene(@first_tint, @second_tint), lean: copies_for(@lean_steps))
}

table copies_for(steps: Steps) -> Gene<Lean> {
  -2   => both(:left)
  -1   => gene(:left, :upright)
  1    => gene(:upright, :right)
  2    => both(:right)
  else => both(:upright)
}

pub type Sketch {
  pub readonly front: WingSketch,
  pub readonly back: WingSketch,
  pub readonly diet: Diet,
}
  // Its meals are only of pigments that it has.
  claim Pigment.all.all(it => @diet.meals(it) == 0 or @front.has(it) or @back.has(it))

pub Sketch is Json

// Meals of a pigment that neither pair of wings has are left out.
pub fn Sketch.new(front: WingSketch, back: WingSketch, diet: Diet) -> Sketch {
  claim result.front == front and result.back == back
  claim every pigment: Pigment {
    result.diet.meals(pigment)
      == (if front.has(pigment) or back.has(pigment) { diet.meals(pigment) } else { 0 })
  }

  var useful = copy diet
  if not front.has(:azure) and not back.has(:azure) { useful.azure = 0 }
  if not front.has(:rose) and not back.has(:rose) { useful.rose = 0 }
  if not front.has(:gold) and not back.has(:gold) { useful.gold = 0 }
  Sketch { front, back, diet: useful }
}

// What an adult or a nymph shows, and has eaten.
pub fn sketch_of(genome: Genome, diet: Diet) -> Sketch {
  claim result.genome().looks_like(genome)
  claim every pigment: Pigment {
    result.diet.meals(pigment) == (if genome.makes(pigment) { diet.meals(pigment) } else { 0 })
  }

  Sketch(shown_by(genome.front), shown_by(genome.back), diet)
}

fn shown_by(genes: WingGenes) -> WingSketch {
  look = genes.look()
  WingSketch {
    pattern: look.pattern,
    first_tint: look.tints.0,
    second_tint: look.tints.1,
    lean_steps: look.lean_steps,
  }
}

pub fn Sketch.genome(self) -> Genome { Genome { front: @front.genes(), back: @back.genes() } }

pub fn Sketch.side(self, wing: Wing) -> WingSketch {
  if wing == :front { @front } else { @back }
}

pub fn Sketch.with_side(self, wing: Wing, side: WingSketch) -> Sketch {
  if wing == :front { Sketch(side, @back, @diet) } else { Sketch(@front, side, @diet) }
}

pub fn Sketch.with_diet(self, diet: Diet) -> Sketch { Sketch(@front, @back, diet) }

// Whether the two have the same traits and meals.
pub fn Sketch.is_like(self, other: Sketch) -> Bool {
  claim result == (@genome().looks_like(other.genome()) and @diet == other.diet)

  @diet == other.diet and @genome().looks_like(other.genome())
}

// Whatever genes it hides, a damselfly with a sketch's traits and meals has exactly its picture.
pub proof fn a_sketch_is_true_to_life(sketch: Sketch, fly: Damselfly) {
  claim if fly.genome.looks_like(sketch.genome())
      and fly.diet == sketch.diet
      and grow(fly.genome, fly.diet) returns real
      and grow(sketch.genome(), sketch.diet) returns drawn
      and fold(real) returns shown
      and fold(drawn) returns promised {
    shown == promised
  }
}
