import json
import ./breeding { Luck }
import ./damselfly { Damselfly }
import ./genes { Gene, both }
import ./judge { judge }
import ./pigment { Pigment }
import ./sample_saves { forge }
import ./samples { egg, feed_for_amber, game_with_moon_nymph, on_amber, picture_of, well_fed }

fn advises(game: Game, words: Str) -> Bool {
  next_step(game) is some(step) and step.contains(words)
}

test "the advice follows a newcomer to the first emblem, and then stops" {
  var game = Game()
  expect advises(game, "start by pairing")
  game.pair([egg(false), egg(false)])
  expect game.emerge(0) == 3 and advises(game, "Let the best two emerge")
  expect game.emerge(1) == 4 and advises(game, "Now pair two")
  game.pair([egg(false), egg(true)])
  expect advises(game, "Nymph 2 has all six traits! Feed it 2 azure and 3 gold")
  feed_for_amber(edit game, 1)
  expect game.emerge(1) == 5 and advises(game, "Saffron has all six traits")
  expect game.show(5) and next_step(game) is none
}

test "a newcomer isn't told to feed gold to a nymph that's full of azure" {
  var game = game_with_moon_nymph()
  for _ in 0..5 { expect game.feed(0, :azure) }
  expect not advises(game, "Feed it") and advises(game, "Let it emerge, and breed from it")
}

fn advice_in(game: Game) -> Text { next_step(game) else panic("there's no advice") }

test "a newcomer who pairs Marigold and Ember is told that the moon is lacking, and who has it" {
  var game = Game()
  game.choose(2)
  game.pair([egg(true), egg(false)])
  lacking = "The recipe needs moon in front, which is lacking in this clutch. Breed from Selene, who has it."
  expect advice_in(game) == lacking
  expect game.emerge(0) == 3 and game.emerge(1) == 4 and advice_in(game) == lacking
  game.choose(0)
  game.choose(1)
  game.pair([egg(true), egg(false)])
  expect advice_in(game)
    == "No nymph here has all six traits, but hidden copies can show in their young. Let the best two emerge."
}

test "a newcomer is told to show Saffron, who'd win, and not Juniper, who came after her" {
  var game = game_with_moon_nymph()
  game.pair([egg(true), egg(true)])
  expect feed_up_to(edit game, 0, each(well_fed, Diet { azure: 2, gold: 2 }))
  expect feed_up_to(edit game, 1, Diet { azure: 5 })
  expect game.emerge(0) == 5 and game.emerge(1) == 6 and not game.show(6)
  expect advice_in(game) == "Saffron has all six traits, and the right colors. Show the collector."
  game.choose(0)
  game.choose(1)
  game.release(5)
  expect advice_in(game)
    == "Juniper has all six traits. Show the collector, or if it's too pale, breed another."
}

test "a nymph that can still have the recipe's meals comes before a misfed adult, until it can't" {
  var game = game_with_moon_nymph()
  game.pair([egg(true), egg(true), egg(false)])
  expect feed_up_to(edit game, 0, Diet { azure: 5 }) and game.emerge(0) == 5
  expect advice_in(game)
    == "Nymph 2 has all six traits! Feed it 2 azure and 3 gold before it emerges."
  expect feed_up_to(edit game, 1, Diet { azure: 3 })
  expect advice_in(game)
    == "Saffron has all six traits. Show the collector, or if it's too pale, breed another."
}

// The first release could save a meal of a pigment that the nymph has no gene for.
test "a nymph whose wasted meal leaves no room for the recipe's isn't told to eat them" {
  var game = game_with_moon_nymph()
  expect game.feed(0, :gold)
  saved = forge(game, json.encode(Diet { gold: 1 }), json.encode(Diet { rose: 1 }))
  expect advises(game, "Feed it") and advises(json.decode<Game>(saved), "not the recipe's meals")
}

test "a clutch that lacks two genes is told of both" {
  var game = Game()
  game.choose(2)
  game.pair([egg(false)])
  expect game.emerge(0) == 3

  // Opal is of Ember and Marigold. She passes on Marigold's azure and gold, but Ember's rays.
  game.choose(2)
  var luck = egg(false)
  luck.back.pattern = egg(true).back.pattern
  game.pair([luck])
  expect advice_in(game)
    == "The recipe needs moon in front and wash in back, which are lacking in this clutch. Breed from Selene, who has them."
}

// Feeds a nymph as far toward this diet as it will go, and says whether it got there.
fn feed_up_to(edit game: Game, place: Size, diet: Diet) -> Bool {
  for meal in Pigment.all {
    eaten = game.swimming(place)?.diet.meals(meal) else return false
    for _ in eaten..diet.meals(meal) { _ = game.feed(place, meal) }
  }

  game.swimming(place)?.diet == diet
}

test "whatever they've eaten, the advice is to feed a nymph just when one can reach the recipe" (
  diets: [Diet; 2],
) {
  var game = game_with_moon_nymph()
  game.pair([egg(true), egg(true)])
  for place, diet in diets { _ = feed_up_to(edit game, place, diet) }
  can_reach = List.filled_by(2, place => {
    var trial = copy game
    feed_up_to(edit trial, place, well_fed)
  })

  named = List.filled_by(2, place => advises(game, "Nymph {place + 1} has all six traits! Feed it"))
  expect named.has(true) == can_reach.has(true)
  expect every place in 0..2 { can_reach[place] or not named[place] }
  expect not advises(game, "No nymph here has all six traits")
}

// A newcomer pairs two of those at home, raises some of the clutch, and may release one.
type Choice = Int where 0 <= it < 12
type Eggs = List<(Luck, Diet?)> where 1 <= it.size <= 3
data Round { mother: Choice, father: Choice, eggs: Eggs, released: Choice }
type Rounds = List<Round> where 1 <= it.size <= 3

fn play_round(edit game: Game, round: Round) {
  game.choose(round.mother % game.book.size)
  game.choose(round.father % game.book.size)
  game.pair(round.eggs.map(it => it.0))
  for place, (_, raised_on) in round.eggs {
    _ = feed_up_to(edit game, place, raised_on else continue)
    _ = game.emerge(place)
  }

  game.release(round.released)
}

fn named_in(game: Game) -> List<Damselfly> { game.book.filter(fly => advises(game, fly.name)) }

// The genes of the recipe that this genome has a copy of.
fn needed_in(genome: Genome) -> List<Text> {
  (front, back) = (genome.front, genome.back)
  [
    (front.pattern.has(:moon), "moon in front"),
    (front.tint.has(:azure), "azure in front"),
    (back.pattern.has(:wash), "wash in back"),
    (back.tint.has(:gold), "gold in back"),
  ]
    .filter(it => it.0)
    .map(it => it.1)
}

test "the advice names just the genes that a whole clutch lacks, and one at home who has them" (
  rounds: Rounds,
) {
  var game = Game()
  for round in rounds {
    play_round(edit game, round)
    if advises(game, "Show the collector") { continue }
    present = (game.pond else panic("they didn't lay")).nymphs.flat_map(it => needed_in(it.genome))
    for gene in needed_in(on_amber(:moon)) {
      expect advises(game, gene) == not present.has(gene)
      if present.has(gene) { continue }
      expect named_in(game).any(fly => not fly.is_released and needed_in(fly.genome).has(gene))
      expect not advises(game, "hidden copies") and not advises(game, "Now pair two")
    }
  }
}

// Asks Odile herself about each one, and never looks at a gene.
fn expect_newest_winner_is_named(game: Game) {
  winner = List.filled_by(game.book.size, id => id).last_where(id => {
    var trial = copy game
    trial.show(id)
  })

  is_just_to_show = advice_in(game).ends_with("Show the collector.")
  expect is_just_to_show == (winner is not none)
  if winner is some(id) { expect named_in(game) == [game.book[id]] }
}

type Diets = List<Diet> where it.size <= 4

test "the advice is just to show one exactly when Odile would take one, and names the newest" (
  diets: Diets,
  round: Round,
) {
  set_time_limit(120s)
  var game = game_with_moon_nymph()
  game.pair(diets.map(_ => egg(true)))
  for place, diet in diets {
    _ = feed_up_to(edit game, place, diet)
    _ = game.emerge(place)
  }

  expect_newest_winner_is_named(game)
  play_round(edit game, round)
  expect_newest_winner_is_named(game)
}

// The advice looks for a winner only among those with all six traits.
test "Odile refuses every other look that the founders can breed, on any meals" (
  is_orb: Bool,
  has_rays: Bool,
  tints: (Gene<Pigment>, Gene<Pigment>),
  diet: Diet,
) {
  set_time_limit(120s)
  var genome = on_amber(if is_orb { :orb } else { :moon })
  if has_rays { genome.back.pattern = both(:rays) }
  (genome.front.tint, genome.back.tint) = tints
  if genome.looks_like(on_amber(:moon)) { return }
  expect not judge(picture_of(genome, diet: diet), commission(0).emblem.picture()).is_accepted()
}
