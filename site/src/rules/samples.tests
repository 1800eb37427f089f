// Genes, pictures and games that several tests use.
import ./breeding { Luck, Toss, WingLuck }
import ./collectors { regulars }
import ./damselfly { Damselfly }
import ./game { Game }
import ./genes { Genome, Lean, both, wing_genes }
import ./pattern { Pattern }
import ./picture { Picture, fold }
import ./pigment { Diet, Pigment }
import ./sketch { Sketch, WingSketch, sketch_of }
import ./wild { founders }
import ./wings { grow }

pub const well_fed = Diet { azure: 2, gold: 3 }

// On a good diet, this is a green figure on amber.
pub fn on_amber(figure: Pattern, lean: Lean = :upright) -> Genome {
  Genome {
    front: wing_genes(both(figure), both(:azure), lean: both(lean)),
    back: wing_genes(both(:wash), both(:gold)),
  }
}

pub fn picture_of(genome: Genome, diet: Diet = well_fed) -> Picture { fold(grow(genome, diet)) }

pub fn upright(pattern: Pattern, first_tint: Pigment, second_tint: Pigment) -> WingSketch {
  WingSketch { pattern, first_tint, second_tint, lean_steps: 0 }
}

pub fn the_moon() -> Sketch { sketch_of(on_amber(:moon), well_fed) }

pub fn sunburst() -> Sketch {
  Sketch(upright(:orb, :rose, :rose), upright(:rays, :rose, :gold), Diet { rose: 3, gold: 2 })
}

// Only Marina, who comes with the second collector, has a tide.
pub fn sun_on_the_tide() -> Sketch { sunburst().with_side(:back, upright(:tide, :rose, :gold)) }

// The wild damselflies that have arrived by the time that a commission opens.
pub fn wild_stock(finished: Size) -> List<Damselfly> {
  founders + regulars[..min(finished + 1, regulars.size)].filter_map(it => it.gift)
}

// An egg that gets every first copy from both parents, or every second copy.
pub fn egg(gives_first: Bool) -> Luck {
  toss = Toss { mother_gives_first: gives_first, father_gives_first: gives_first }
  wings = WingLuck { pattern: toss, tint: toss, lean: toss }
  Luck { front: wings, back: wings }
}

// Two of Selene and Marigold's young hide a moon. One of their own young has two, and is unfed.
pub fn game_with_moon_nymph() -> Game {
  var game = Game()
  game.pair([egg(false), egg(false)])
  expect game.emerge(0) == 3 and game.emerge(1) == 4
  game.pair([egg(true), egg(false)])
  game
}

pub fn feed_for_amber(edit game: Game, place: Size) {
  for meal in [Pigment.azure, :azure, :gold, :gold, :gold] { expect game.feed(place, meal) }
}

pub fn game_with_one_emblem() -> Game {
  var game = game_with_moon_nymph()
  feed_for_amber(edit game, 0)
  expect game.emerge(0) == 5 and game.show(5)
  game
}

// Saffron is one meal short, so her picture is accepted, but can be told from the emblem.
pub fn game_with_pale_winner() -> Game {
  var game = game_with_moon_nymph()
  for meal in [Pigment.azure, :azure, :gold, :gold] { expect game.feed(0, meal) }
  expect game.emerge(0) == 5
  game
}

pub fn game_with_sunburst() -> Game {
  var game = Game()
  expect game.keep("Sunburst", sunburst()) succeeds
  game
}

// These differ only in their meals.
pub fn game_with_designs(count: Size) -> Game {
  var game = Game()
  plain = Sketch(upright(:moon, :azure, :rose), upright(:wash, :gold, :gold), Diet {})
  for i in 0..count {
    diet = Diet { azure: i % 3, rose: i / 3 % 3, gold: i / 9 }
    expect game.keep("Study {i + 1}", plain.with_diet(diet)) succeeds
  }

  game
}

// Keeps the sketch, and aims at it.
pub fn aiming(take game: Game, title: Str, sketch: Sketch) -> Game {
  expect game.keep(title, sketch) succeeds
  game.aim_at(copy game.portfolio.designs[game.portfolio.designs.size - 1])
  game
}

// Saffron has lit both Odile's window and the design "My moon".
pub fn game_with_own_window() -> Game {
  var game = aiming(game_with_one_emblem(), "My moon", the_moon())
  expect game.hold_up(5)
  game
}
