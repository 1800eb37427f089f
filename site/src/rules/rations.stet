// What a nymph has yet to eat, to have had a design's meals.
must only panic explicitly

import ./clutch { Nymph }
import ./pigment { Diet, Meals, Pigment }

// This is none if the nymph can't have those meals.
pub fn meals_needed(nymph: Nymph, wanted: Diet) -> Diet? {
  claim every more: Diet { (result == more) == leads_to(nymph, more, wanted) }

  azure = try shortfall(nymph, wanted, :azure)
  rose = try shortfall(nymph, wanted, :rose)
  gold = try shortfall(nymph, wanted, :gold)
  if azure + rose + gold > nymph.diet.room() { return none }
  Diet { azure, rose, gold }
}

// A save from the first release may have a meal of a pigment that the nymph has no gene for. That
// takes up room, but does nothing to its wings.
fn shortfall(nymph: Nymph, wanted: Diet, pigment: Pigment) -> Meals? {
  if nymph.genome.makes(pigment) {
    return Meals.of(wanted.meals(pigment) - nymph.diet.meals(pigment))
  }

  if wanted.meals(pigment) == 0 { 0 } else { none }
}

// The nymph would eat all of `more`, and its wings would then have had just the wanted meals.
spec fn leads_to(nymph: Nymph, more: Diet, wanted: Diet) -> Bool {
  eaten = nymph.diet
  eaten.azure + eaten.rose + eaten.gold + more.azure + more.rose + more.gold <= 5
    and (every pigment: Pigment {
      if nymph.genome.makes(pigment) {
        eaten.meals(pigment) + more.meals(pigment) == wanted.meals(pigment)
      } else {
        more.meals(pigment) == 0 and wanted.meals(pigment) == 0
      }
    })
}

pub fn needs_in_words(nymph: Nymph, wanted: Diet) -> Text {
  needed = meals_needed(nymph, wanted) else return "It can't have your design's meals."
  if needed == Diet {} {
    "It has had your design's meals."
  } else {
    "It still needs {needed.in_words()}."
  }
}
