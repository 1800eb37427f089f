import ./samples { on_amber }

fn moon_nymph(diet: Diet) -> Nymph { Nymph { genome: on_amber(:moon), diet } }

test "a nymph can't take back a meal, or eat a pigment that it has no gene for" {
  nymph = moon_nymph(Diet { gold: 2 })
  expect meals_needed(nymph, Diet { azure: 2, gold: 3 }) == Diet { azure: 2, gold: 1 }
  expect meals_needed(nymph, Diet { gold: 2 }) == Diet {}
  expect meals_needed(nymph, Diet { azure: 2, gold: 1 }) is none
  expect meals_needed(nymph, Diet { rose: 1, gold: 2 }) is none
}

test "a meal that the first release wasted only takes up room" {
  nymph = moon_nymph(Diet { rose: 1 })
  expect meals_needed(nymph, Diet { azure: 2, gold: 2 }) == Diet { azure: 2, gold: 2 }
  expect meals_needed(nymph, Diet { azure: 2, gold: 3 }) is none
  expect meals_needed(nymph, Diet { rose: 1 }) is none
}
