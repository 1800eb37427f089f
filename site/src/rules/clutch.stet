// A clutch of eggs, and the nymphs that hatch from it.
must only panic explicitly

import json { Json }
import ./breeding { Luck, toss_coins }
import ./damselfly { Damselfly, Id, Parents }
import ./genes { Genome }
import ./pigment { Diet, Pigment }

pub const clutch_size = 8

pub fn lay_eggs() -> List<Luck> {
  claim result.size == 8 and toss_coins.calls.size == 8
  claim every i, call in toss_coins.calls { call.result == result[i] }

  List.filled_by(clutch_size, _ => toss_coins())
}

// Once a nymph has emerged, `adult` says which damselfly it became.
pub data Nymph is Json { genome: Genome, diet: Diet = Diet {}, adult: Id? = none }

pub fn Nymph.can_eat(self, meal: Pigment) -> Bool {
  claim result == (@diet.azure + @diet.rose + @diet.gold < 5 and @genome.makes(meal))

  not @diet.is_full() and @genome.makes(meal)
}

pub data Clutch is Json { parents: Parents, nymphs: List<Nymph> }

pub spec fn grew_from(fly: Damselfly, nymph: Nymph, parents: Parents) -> Bool {
  fly.genome == nymph.genome and fly.diet == nymph.diet and fly.parents == parents
}

// No nymph has eaten a pigment that it has no gene for.
pub spec fn wastes_no_meal(pond: Clutch?) -> Bool {
  clutch = pond else return true
  every nymph in clutch.nymphs {
    every pigment: Pigment {
      nymph.diet.meals(pigment) == 0 or nymph.genome.makes(pigment)
    }
  }
}
