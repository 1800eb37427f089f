import ./genes { Gene, Lean, both, gene }
import ./samples { on_amber }
import ./traits { count_traits }
import ./wild { founders }

fn luck_numbered(number: Size) -> Luck {
  tosses = List.filled_by(6, i => Toss {
    mother_gives_first: (number >> (2 * i)) % 2 == 0,
    father_gives_first: (number >> (2 * i + 1)) % 2 == 0,
  })

  Luck {
    front: WingLuck { pattern: tosses[0], tint: tosses[1], lean: tosses[2] },
    back: WingLuck { pattern: tosses[3], tint: tosses[4], lean: tosses[5] },
  }
}

test "the odds agree with hatching every possible egg" (
  mother: Genome,
  father: Genome,
  luck: Luck,
  of: Trait,
) {
  set_time_limit(120s)
  eggs = List.filled_by(4096, number => cross(mother, father, luck_numbered(number)))
  recipe = cross(mother, father, luck)
  perfect = eggs.count(egg => traits.all(it => it.shown_by(egg) == it.shown_by(recipe)))
  expect perfect_eggs(mother, father, recipe) == perfect

  listed = outcomes(of, mother, father)
  expect listed.sum(it => it.percent) == 100
  for outcome in listed {
    expect 100 * eggs.count(egg => of.shown_by(egg) == outcome.shown) == 4096 * outcome.percent
  }
}

test "Selene shows four traits of the green moon on amber, and carries the other two" {
  selene = founders[0].genome
  expect count_traits(selene, on_amber(:moon), :shown) == 4
  expect count_traits(selene, on_amber(:moon), :carried) == 2
  expect forecast(selene, selene, on_amber(:moon))
    == "Each nymph has a 1 in 16 chance of all six traits."
  expect forecast(selene, founders[1].genome, on_amber(:moon)).ends_with("one generation.")
  expect forecast(founders[1].genome, founders[2].genome, on_amber(:moon, lean: :left))
    == "Neither has a copy of moon in front, or left lean in front."
  expect forecast(on_amber(:moon), on_amber(:moon), on_amber(:moon)).starts_with("Every")
}

// README.md's example rests on this, however the eggs fall.
test "any two of Selene and Marigold's young hatch the moon, from 1 time in 64 to 1 in 4" {
  young = Set.of(
    List.filled_by(4096, it => cross(founders[0].genome, founders[1].genome, luck_numbered(it)))
  )
  var counts = List<Int>()
  for mother in young {
    for father in young { counts.push(perfect_eggs(mother, father, on_amber(:moon))) }
  }

  expect counts.min() == 4096 / 64 and counts.max() == 4096 / 4
}

fn leaning(lean: Gene<Lean>) -> Genome {
  var genome = on_amber(:moon)
  genome.back.lean = lean
  genome
}

test "a pair is said to lack a lean just when no two of their copies add up to it" (
  mothers: Gene<Lean>,
  fathers: Gene<Lean>,
) {
  wanted = leaning(
    each(
      both(Lean.left),
      gene(:left, :upright),
      both(:upright),
      gene(:upright, :right),
      both(:right),
    )
  )

  copies = [mothers.from_mother, mothers.from_father, fathers.from_mother, fathers.from_father]
  can_add_up = copies.any(a => copies.any(b => a.steps + b.steps == wanted.back.lean_steps()))
  expect forecast(leaning(mothers), leaning(fathers), wanted).contains("lean in back")
    == not can_add_up
}
