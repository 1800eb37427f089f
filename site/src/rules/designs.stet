// The sketches that a player has kept as designs, and the one that they're breeding toward.
must only panic explicitly

import json { Json }
import unicode
import ./collectors { Emblem }
import ./damselfly { Damselfly, Id }
import ./sketch { Sketch }
import ./stock { can_breed }
import ./traits { Trait }

pub const most_designs = 24
const longest_title = 40

pub type Title = Text where 1 <= it.char_count() <= longest_title

// Once a design is lit, `window` is the damselfly whose portrait hangs under its title.
pub data Design is Json { title: Title, key sketch: Sketch, window: Id? = none }

pub fn Design.emblem(self) -> Emblem {
  claim result.genome == @sketch.genome() and result.diet == @sketch.diet

  Emblem { title: @title, genome: @sketch.genome(), diet: @sketch.diet }
}

// Why a sketch can't be kept.
pub type Refusal = already_kept(title: Text) | unstocked(Trait) | no_room | untitled | long_title

pub fn Refusal.words(self) -> Text {
  match self {
    :already_kept(title) => "You've already kept these traits and meals, as “{title}”."
    :unstocked(of) => "Your wild damselflies can't give this {of.wing.name} {of.aspect.name}."
    :no_room => "You already have {most_designs} designs. Discard one to make room."
    :untitled => "Give it a title first."
    :long_title => "A title can have at most {longest_title} characters."
  }
}

pub type Portfolio {
  pub readonly designs: List<Design> = [],
  // The place in `designs` of the one that's aimed at.
  aim: Size? = none,
}
  claim @designs.size <= 24
  // No two designs have the same traits and meals.
  // allow(slow-guard): the claim above stops a reader at 24 designs.
  claim every later, design in @designs {
    every earlier in 0..later { not @designs[earlier].sketch.is_like(design.sketch) }
  }
  claim if @aim is some(place) { place < @designs.size and @designs[place].window is none }

pub Portfolio is Json

pub fn Portfolio.new() -> Portfolio { Portfolio {} }

pub fn Portfolio.keep(edit self, title: Str, sketch: Sketch) {
  claim succeeds
    == (old @designs.size < 24
      and 1 <= unicode.trim(title).char_count() <= 40
      and (every design in old @designs { not design.sketch.is_like(sketch) }))
  claim if fails { identical(self, old self) }

  // No other title would help a sketch that's already kept, so that's said first.
  if @designs.first_where(it => it.sketch.is_like(sketch)) is some(twin) {
    fail Refusal.already_kept(twin.title)
  }

  if @designs.size >= most_designs { fail Refusal.no_room }
  trimmed = unicode.trim(title)
  if trimmed.char_count() == 0 { fail Refusal.untitled }
  @designs.push(Design { title: Title.of(trimmed) else fail Refusal.long_title, sketch })
}

pub fn Portfolio.discard(edit self, design: Design) {
  place = @designs.find(design) else return
  _ = @designs.remove(place)
  if @aim is some(aim) and aim >= place {
    @aim = if aim == place { none } else { aim - 1 }
  }
}

pub fn Portfolio.aimed(self) -> Design? { @designs[try @aim] }

// Returns false if the design is lit, or isn't here, as when another tab has discarded it.
pub fn Portfolio.aim_at(edit self, design: Design) -> Bool {
  place = @designs.find(design) else return false
  if design.window is not none { return false }
  @aim = place
  true
}

pub fn Portfolio.drop_aim(edit self) { @aim = none }

pub fn Portfolio.light_aim(edit self, id: Id) {
  place = @aim else return
  @aim = none
  @designs[place].window = id
}

// The designs that another stud book's wild stock can give, unlit and with no aim.
pub fn Portfolio.carried_to(self, book: [Damselfly]) -> Portfolio {
  Portfolio {
    designs: @designs
      .filter(it => can_breed(book, it.sketch))
      .map(it => Design { ..it, window: none }),
  }
}
