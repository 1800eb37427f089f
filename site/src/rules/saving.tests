import ./commissions { commission }
import ./pigment { Diet }
import ./samples { game_with_one_emblem }

const first_release: [u8] = embed "saves/first_release.json"

// Saffron, who's number 5, satisfies only the first collector.
test "a gallery is read only if each window's own collector accepts its damselfly" {
  saved = json.encode(game_with_one_emblem())
  expect read_save(saved) == game_with_one_emblem()
  forged = saved.replace(`"gallery":[5]`, `"gallery":` + each("[4]", "[0,0,0]", "[5,5]", "[6,5]"))
  expect json.try_decode<Game>(forged) is not none and read_save(forged) is none
}

// The views look up these numbers in the book, and would panic at one that's past its end.
test "a save of seven damselflies is refused if any one of its numbers is changed to 7" {
  saved = json.encode(game_with_one_emblem())
  var tried = 0
  for at, byte in saved.bytes {
    if not byte.is_digit() { continue }
    expect read_save("{saved[..at]}7{saved[at + 1..]}") is none
    tried += 1
  }

  expect tried > 40
}

test "a save from the first release is read, though its winner was one meal short of the recipe" {
  game = read_save(first_release.utf8_lossy()) else panic("it was refused")
  expect game.gallery == [5] and game.book[5].diet == Diet { azure: 2, gold: 2 }
  expect game.book[3].is_released and game.swimming(1)?.diet == Diet { gold: 1 }
}

// A gallery is judged again whenever it's read. So a change to an emblem, to their order or to the
// glass could turn an honest save into a new game. Before you change this sum, make sure that it
// won't.
test "the first forty emblems are the pictures that the first release asked for" {
  set_time_limit(120s)
  var sum: u32 = 0
  for number in 0..40 {
    for light in commission(number).emblem.picture().lights {
      for level in [light.red, light.green, light.blue] { sum = (sum *% 31) +% u32(level) }
    }
  }

  expect sum == 1_628_216_157
}
