// Reading saved games. The JSON reader tests the claims on Game, and nothing else is checked.
import json
import ./campaign { play }
import ./commissions { commission }
import ./designs { Portfolio }
import ./game { Game }
import ./pigment { Diet }
import ./sample_saves { first_release, forge, is_refused }
import ./samples {
  aiming, egg, game_with_moon_nymph, game_with_one_emblem, game_with_own_window, game_with_sunburst,
  sunburst, the_moon,
}

type SmallId = Int where 0 <= it < 9

// Of these seven, only Saffron satisfies a collector, and only the first.
test "a gallery is read as it was saved, exactly when its damselflies are in the stud book" (
  gallery: List<SmallId>,
) {
  game = game_with_one_emblem()
  saved = forge(game, `"gallery":[5]`, `"gallery":` + json.encode(gallery))
  opened = json.try_decode<Game>(saved)
  expect (opened is not none) == gallery.all(id => id < 7)
  if opened is some(trusted) { expect json.encode(trusted) == saved }
}

test "after a window that wouldn't pass today, the next has to be earned, and can be" {
  saved = forge(game_with_one_emblem(), `"gallery":[5]`, `"gallery":[4]`)
  var game = json.decode<Game>(saved)
  expect not game.show(4) and not game.show(5)
  _ = play(edit game, 1)
  expect game.gallery.size == 2 and game.gallery[0] == 4
}

// The views look up these numbers in the book, and would panic at one that's past its end.
test "a save of seven damselflies is refused if any one of its numbers is changed to 7" {
  saved = json.encode(game_with_one_emblem())
  var tried = 0
  for at, byte in saved.bytes {
    if not byte.is_digit() { continue }
    expect json.try_decode<Game>("{saved[..at]}7{saved[at + 1..]}") is none
    tried += 1
  }

  expect tried > 40
}

test "a saved game with a forged gene is refused" {
  expect is_refused(
    game_with_moon_nymph(),
    `"from_mother":"moon","from_father":"orb"`,
    `"from_mother":"star","from_father":"orb"`,
  )
}

test "a saved nymph can't have become a damselfly that's missing, or that's someone else" {
  expect is_refused(
    game_with_one_emblem(),
    `"adult":5`,
    each(`"adult":99`, `"adult":7`, `"adult":6`, `"adult":4`),
  )
}

test "two saved nymphs can't have become the same damselfly" {
  var game = Game()
  game.pair([egg(true), egg(true)])
  expect game.emerge(0) == 3 and game.emerge(1) == 4
  expect is_refused(game, `"adult":4`, `"adult":3`)
}

test "a saved damselfly can't be its own parent, or be of a generation that its parents rule out" {
  game = game_with_one_emblem()
  expect is_refused(
    game,
    `"mother":3,"father":4},"generation"`,
    `"mother":5,"father":4},"generation"`,
  )
  expect is_refused(game, `"generation":2`, `"generation":3`)
  expect is_refused(game, `"generation":0`, `"generation":1`)
}

test "a save is refused if one of its designs couldn't be bred, or couldn't have been kept" {
  var game = game_with_sunburst()
  game.keep("My moon", the_moon())
  (honest, forged) = each(
    (`"pattern":"orb"`, `"pattern":"heart"`),
    (`"pattern":"rays"`, `"pattern":"orb"`),
    (`"lean_steps":0`, `"lean_steps":1`),
    (`"second_tint":"gold"`, `"second_tint":"rose"`),
    (`"My moon"`, `""`),
    (json.encode(the_moon()), json.encode(sunburst())),
  )

  expect is_refused(game, honest, forged)
}

test "a design's saved window is trusted, exactly when its damselfly is in the stud book" {
  id = each(0..9)
  opened = json.try_decode<Game>(forge(game_with_own_window(), `"window":5`, "\"window\":{id}"))
  expect opened.map(it => it.portfolio.designs[0].window == id)
    == (if id < 7 { true } else { none })
}

test "a save is refused if it aims at a lit or missing design, or has the recipe open as well" {
  game = aiming(game_with_own_window(), "Sunburst", sunburst())
  (honest, forged) = each(
    (`"aim":1`, `"aim":0`),
    (`"aim":1`, `"aim":2`),
    (`"is_recipe_open":false`, `"is_recipe_open":true`),
  )

  expect is_refused(game, honest, forged)
}

test "a save from the first release is read, though its winner was one meal short of the recipe" {
  game = json.try_decode<Game>(first_release) else panic("it was refused")
  expect game.gallery == [5] and game.book[5].diet == Diet { azure: 2, gold: 2 }
  expect game.book[3].is_released and game.swimming(1)?.diet == Diet { gold: 1 }
}

test "a save from before the drawing board has no designs" {
  expect json.decode<Game>(first_release).portfolio == Portfolio()
}

// A player may be partway to an emblem, and a window's caption names one, so they shouldn't change
// by accident.
test "the first forty emblems are the pictures that the first release asked for" {
  set_time_limit(120s)
  var sum: u32 = 0
  for number in 0..40 {
    for light in commission(number).emblem.picture().lights {
      for level in [light.red, light.green, light.blue] { sum = (sum *% 31) +% u32(level) }
    }
  }

  expect sum == 1_628_216_157
}
