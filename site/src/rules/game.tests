import ./clutch { lay_eggs }
import ./samples { egg, feed_for_amber, game_with_moon_nymph }

test "the first emblem can be bred in two generations, and then the next collector brings a gift" {
  var game = game_with_moon_nymph()
  feed_for_amber(edit game, 0)
  expect game.emerge(0) == 5 and game.book[5].generation == 2
  expect not game.show(4) and game.gallery == []
  expect game.show(5) and game.gallery == [5]
  expect game.book[6].name == "Marina" and game.light_table.has(6)
  expect not game.show(5)
}

test "a nymph emerges once, and eats nothing afterward or when it's full" {
  var game = game_with_moon_nymph()
  feed_for_amber(edit game, 0)
  expect not game.feed(0, :rose) and not game.feed(0, :gold)
  expect game.emerge(1) == 5 and game.emerge(1) is none
  expect not game.feed(1, :rose) and not game.feed(1, :gold)
  expect game.emerge(2) is none and game.book.size == 6
}

test "a nymph eats only the pigments that it has a gene for, even a single copy" {
  // The first egg gets Selene's rose, and the second her azure.
  var game = Game()
  game.pair([egg(true), egg(false)])
  expect game.feed(0, :rose) and not game.feed(1, :rose)
  expect game.swimming(0)?.diet == Diet { rose: 1 } and game.swimming(1)?.diet == Diet {}
}

test "only a fed nymph that's still swimming would be missed at the next pairing" {
  var game = game_with_moon_nymph()
  expect not game.has_fed_nymph()
  expect game.feed(0, :gold) and game.has_fed_nymph()
  expect game.emerge(0) == 5 and not game.has_fed_nymph()
}

test "meals aren't inherited" {
  var game = Game()
  game.pair([egg(true)])
  expect game.swimming(0)?.diet == Diet {}
}

test "only a bred damselfly that's off the table can be released" {
  var game = game_with_moon_nymph()
  game.choose(4)
  game.choose(0)
  for id in 0..6 { game.release(id) }
  expect game.book.map(fly => fly.is_released) == [false, false, false, true, false]
  game.choose(3)
  expect not game.light_table.has(3)
  game.call_back(3)
  game.choose(3)
  expect game.light_table.has(3)
}

type Small = Int where 0 <= it < 9

type Move =
  | choose(Small)
  | pair
  | feed(Small, Pigment)
  | emerge(Small)
  | release(Small)
  | call_back(Small)

test "any game reads back as it was saved" (moves: List<Move>) {
  set_time_limit(180s)
  var game = Game()
  for move in moves {
    match move {
      :choose(id) => game.choose(id)
      :pair => game.pair(lay_eggs())
      :feed(place, meal) => _ = game.feed(place, meal)
      :emerge(place) => _ = game.emerge(place)
      :release(id) => game.release(id)
      :call_back(id) => game.call_back(id)
    }
  }

  expect json.try_decode<Game>(json.encode(game)) == game
}
