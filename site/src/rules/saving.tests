// Reading saved games. The JSON reader tests the claims on Game, and nothing else is checked.
import json
import ./campaign { play }
import ./commissions { commission }
import ./game { Game }
import ./pigment { Diet }
import ./samples { game_with_one_emblem }
import ./saves { first_release, forge }

type SmallId = Int where 0 <= it < 9

// Of these seven, only Saffron satisfies a collector, and only the first.
test "a gallery is read as it was saved, exactly when its damselflies are in the stud book" (
  gallery: List<SmallId>,
) {
  game = game_with_one_emblem()
  saved = forge(game, `"gallery":[5]`, `"gallery":` + json.encode(gallery))
  opened = json.try_decode<Game>(saved)
  expect (opened is not none) == gallery.all(id => id < 7)
  if opened is some(trusted) { expect json.encode(trusted) == saved }
}

test "after a window that wouldn't pass today, the next has to be earned, and can be" {
  saved = forge(game_with_one_emblem(), `"gallery":[5]`, `"gallery":[4]`)
  var game = json.decode<Game>(saved)
  expect not game.show(4) and not game.show(5)
  _ = play(edit game, 1)
  expect game.gallery.size == 2 and game.gallery[0] == 4
}

// The views look up these numbers in the book, and would panic at one that's past its end.
test "a save of seven damselflies is refused if any one of its numbers is changed to 7" {
  saved = json.encode(game_with_one_emblem())
  var tried = 0
  for at, byte in saved.bytes {
    if not byte.is_digit() { continue }
    expect json.try_decode<Game>("{saved[..at]}7{saved[at + 1..]}") is none
    tried += 1
  }

  expect tried > 40
}

test "a save from the first release is read, though its winner was one meal short of the recipe" {
  game = json.try_decode<Game>(first_release) else panic("it was refused")
  expect game.gallery == [5] and game.book[5].diet == Diet { azure: 2, gold: 2 }
  expect game.book[3].is_released and game.swimming(1)?.diet == Diet { gold: 1 }
}

// A player may be partway to an emblem, and a window's caption names one, so they shouldn't change
// by accident.
test "the first forty emblems are the pictures that the first release asked for" {
  set_time_limit(120s)
  var sum: u32 = 0
  for number in 0..40 {
    for light in commission(number).emblem.picture().lights {
      for level in [light.red, light.green, light.blue] { sum = (sum *% 31) +% u32(level) }
    }
  }

  expect sum == 1_628_216_157
}
