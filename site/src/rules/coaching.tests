import ./samples { egg, feed_for_amber, game_with_moon_nymph, well_fed }

fn advises(game: Game, words: Str) -> Bool {
  next_step(game) is some(step) and step.contains(words)
}

test "the advice follows a newcomer to the first emblem, and then stops" {
  var game = Game()
  expect advises(game, "start by pairing")
  game.pair([egg(false), egg(false)])
  expect game.emerge(0) == 3 and advises(game, "Let the best two emerge")
  expect game.emerge(1) == 4 and advises(game, "Now pair two")
  game.pair([egg(false), egg(true)])
  expect advises(game, "Nymph 2 has all six traits! Feed it 2 azure and 3 gold")
  feed_for_amber(edit game, 1)
  expect game.emerge(1) == 5 and advises(game, "Saffron has all six traits")
  expect game.show(5) and next_step(game) is none
}

test "a newcomer isn't told to feed gold to a nymph that's full of azure" {
  var game = game_with_moon_nymph()
  for _ in 0..5 { expect game.feed(0, :azure) }
  expect not advises(game, "Feed it") and advises(game, "Let it emerge, and breed from it")
}

fn advice_in(game: Game) -> Text { next_step(game) else panic("there's no advice") }

test "a newcomer who pairs Marigold and Ember is told that the moon is lacking, and who has it" {
  var game = Game()
  game.choose(2)
  game.pair([egg(true), egg(false)])
  lacking = "The recipe needs moon in front, which is lacking in this clutch. Breed from Selene, who has it."
  expect advice_in(game) == lacking
  expect game.emerge(0) == 3 and game.emerge(1) == 4 and advice_in(game) == lacking
  game.choose(0)
  game.choose(1)
  game.pair([egg(true), egg(false)])
  expect advice_in(game)
    == "No nymph here has all six traits, but hidden copies can show in their young. Let the best two emerge."
}

test "a newcomer is told to show Saffron, who'd win, and not Juniper, who came after her" {
  var game = game_with_moon_nymph()
  game.pair([egg(true), egg(true)])
  expect feed_up_to(edit game, 0, each(well_fed, Diet { azure: 2, gold: 2 }))
  expect feed_up_to(edit game, 1, Diet { azure: 5 })
  expect game.emerge(0) == 5 and game.emerge(1) == 6 and not game.show(6)
  expect advice_in(game) == "Saffron has all six traits, and the right colors. Show the collector."
  game.choose(0)
  game.choose(1)
  game.release(5)
  expect advice_in(game)
    == "Juniper has all six traits. Show the collector, or if it's too pale, breed another."
}

// Feeds a nymph as far toward this diet as it will go, and says whether it got there.
fn feed_up_to(edit game: Game, place: Size, diet: Diet) -> Bool {
  for meal in Pigment.all {
    eaten = game.swimming(place)?.diet.meals(meal) else return false
    for _ in eaten..diet.meals(meal) { _ = game.feed(place, meal) }
  }

  game.swimming(place)?.diet == diet
}

test "whatever they've eaten, the advice is to feed a nymph just when one can reach the recipe" (
  diets: [Diet; 2],
) {
  var game = game_with_moon_nymph()
  game.pair([egg(true), egg(true)])
  for place, diet in diets { _ = feed_up_to(edit game, place, diet) }
  can_reach = List.filled_by(2, place => {
    var trial = copy game
    feed_up_to(edit trial, place, well_fed)
  })

  named = List.filled_by(2, place => advises(game, "Nymph {place + 1} has all six traits! Feed it"))
  expect named.has(true) == can_reach.has(true)
  expect every place in 0..2 { can_reach[place] or not named[place] }
  expect not advises(game, "No nymph here has all six traits")
}
