// The three pigments that stain a wing, and the meals that deepen them.
import json { Json }
import ./light { Light, clear_glass }

pub table Pigment | label: Str | food: Str {
  azure           | "Azure"    | "Blue algae"
  rose            | "Rose"     | "Bloodworm"
  gold            | "Gold"     | "Pollen"
}

pub Pigment is Json

// Glass that holds a single dose of the pigment.
fn Pigment.one_dose(self) -> Light {
  match self {
    :azure => Light { red: 227, green: 250, blue: 255 }
    :rose => Light { red: 254, green: 227, blue: 246 }
    :gold => Light { red: 255, green: 251, blue: 220 }
  }
}

pub fn Pigment.glass(self, doses: Size) -> Light {
  if doses == 0 { clear_glass } else { @glass(doses - 1).through(@one_dose()) }
}

// A nymph is full after this many meals.
pub const appetite = 5

// What one copy of a tint gene puts in the wing of a nymph that was never fed, and what a meal
// adds.
const unfed_doses = 3
const doses_in_meal = 2

// Like glass that's blown by hand, some shards are thicker than others, and hold more doses.
pub type Thickness = Int where 0 <= it <= 2

pub type Meals = Int where 0 <= it <= appetite

// How many meals of each pigment a nymph has eaten.
pub data Diet is Json { azure: Meals = 0, rose: Meals = 0, gold: Meals = 0 }
  where azure + rose + gold <= appetite

pub fn Diet.meals(self, pigment: Pigment) -> Meals {
  match pigment {
    :azure => @azure
    :rose => @rose
    :gold => @gold
  }
}

pub fn Diet.room(self) -> Int { appetite - @azure - @rose - @gold }

pub fn Diet.is_full(self) -> Bool { @room() == 0 }

// The diet after one more meal, or none if the nymph is full.
pub fn Diet.plus(self, meal: Pigment) -> Diet? {
  claim (result is none) == @is_full()
  claim if result is some(fed) {
    every pigment: Pigment {
      fed.meals(pigment) == @meals(pigment) + (if pigment == meal { 1 } else { 0 })
    }
  }

  if @is_full() { return none }
  match meal {
    :azure => Diet { ..self, azure: @azure + 1 }
    :rose => Diet { ..self, rose: @rose + 1 }
    :gold => Diet { ..self, gold: @gold + 1 }
  }
}

// The diet with one meal less, or none if it has no such meal.
pub fn Diet.minus(self, meal: Pigment) -> Diet? {
  claim (result is none) == (@meals(meal) == 0)
  claim if result is some(leaner) { leaner.plus(meal) == self }

  if @meals(meal) == 0 { return none }
  match meal {
    :azure => Diet { ..self, azure: @azure - 1 }
    :rose => Diet { ..self, rose: @rose - 1 }
    :gold => Diet { ..self, gold: @gold - 1 }
  }
}

// The glass that one copy of a tint gene makes on this diet.
pub fn Diet.stain(self, pigment: Pigment, thickness: Thickness = 1) -> Light {
  pigment.glass(unfed_doses + thickness + doses_in_meal * @meals(pigment))
}

pub proof fn a_meal_never_lightens_a_stain(
  diet: Diet,
  meal: Pigment,
  pigment: Pigment,
  thickness: Thickness,
) {
  claim if diet.plus(meal) is some(fed) {
    fed.stain(pigment, thickness: thickness)
      .is_no_brighter_than(diet.stain(pigment, thickness: thickness))
  }
}

// A meal that changed nothing, or the wrong pigment, would leave the player no way to a color.
pub proof fn a_meal_deepens_just_its_own_pigment(
  diet: Diet,
  meal: Pigment,
  pigment: Pigment,
  thickness: Thickness,
) {
  claim if diet.plus(meal) is some(fed) {
    (fed.stain(pigment, thickness: thickness) == diet.stain(pigment, thickness: thickness))
      == (pigment != meal)
  }

  // No diet makes glass so dark that rounding swallows a meal.
  prove every stained: Pigment {
    every doses in 0..14 { stained.glass(doses + 2) != stained.glass(doses) }
  }
}

// As in "2 azure and 3 gold".
pub fn Diet.in_words(self) -> Text {
  eaten = Pigment.all.filter(it => @meals(it) > 0).map(it => "{@meals(it)} {it.name}")
  last = eaten.last() else return "nothing"
  if eaten.size == 1 { last } else { "{eaten[..eaten.size - 1].join(", ")} and {last}" }
}
