import ./samples { egg, feed_for_amber, game_with_moon_nymph }

fn advises(game: Game, words: Str) -> Bool {
  next_step(game) is some(step) and step.contains(words)
}

test "the advice follows a newcomer to the first emblem, and then stops" {
  var game = Game()
  expect advises(game, "start by pairing")
  game.pair([egg(false), egg(false)])
  expect game.emerge(0) == 3 and advises(game, "Let the best two emerge")
  expect game.emerge(1) == 4 and advises(game, "Now pair two")
  game.pair([egg(false), egg(true)])
  expect advises(game, "Nymph 2 has all six traits! Feed it 2 azure and 3 gold")
  feed_for_amber(edit game, 1)
  expect game.emerge(1) == 5 and advises(game, "Saffron has all six traits")
  expect game.show(5) and next_step(game) is none
}

test "a newcomer isn't told to feed gold to a nymph that's full of azure" {
  var game = game_with_moon_nymph()
  for _ in 0..5 { expect game.feed(0, :azure) }
  expect not advises(game, "Feed it")
}
