// Advice that leads a newcomer through the first emblem.
import ./collectors { Emblem }
import ./commissions { commission }
import ./damselfly { Damselfly }
import ./game { Game, Nymph }
import ./genes { Genome }
import ./judge { judge }
import ./picture { fold }
import ./pigment { Diet, Pigment }
import ./traits { count_traits, lacked_by, traits }

// The next thing to do. There's none after the first emblem, or for a player who shuts the recipe.
pub fn next_step(game: Game) -> Text? {
  if not game.gallery.is_empty() or not game.is_recipe_open { return none }
  emblem = commission(0).emblem

  // Odile takes none that lacks a trait.
  hopefuls = game.book.filter(fly => not fly.is_released and has_all(fly.genome, emblem.genome))
  if newest_winner(hopefuls, emblem) is some(winner) {
    return "{winner.name} has all six traits, and the right colors. Show the collector."
  }

  clutch = game.pond
    else return "Four glass wings fold into one picture. To breed the one that Odile wants, start by pairing Selene and Marigold."

  ready = hopefuls.last_where(fly => fly.diet != Diet {})
  best = clutch.nymphs.find_where(
    it => is_promising(it, emblem.genome) and can_become(it.diet, emblem.diet)
  )
  if ready is some(fly) and best is none {
    "{fly.name} has all six traits. Show the collector, or if it's too pale, breed another."
  } else if best is some(place) {
    "Nymph {place + 1} has all six traits! Feed it {emblem.diet.in_words()} before it emerges."
  } else if clutch.nymphs.find_where(it => is_promising(it, emblem.genome)) is some(place) {
    "Nymph {place + 1} has all six traits, but not the recipe's meals. Let it emerge, and breed from it."
  } else if advice_on_lack(game, clutch.nymphs, emblem.genome) is some(advice) {
    advice
  } else if clutch.nymphs.count(it => it.adult is not none) < 2 {
    "No nymph here has all six traits, but hidden copies can show in their young. Let the best two emerge."
  } else {
    "Now pair two that carry what the recipe needs, at the light table."
  }
}

// Folding is slow, and these differ only in their meals, so each diet is judged just once.
fn newest_winner(hopefuls: [Damselfly], emblem: Emblem) -> Damselfly? {
  claim if result is some(winner) { emblem.is_met_by(winner) }

  if hopefuls.is_empty() { return none }
  wanted = emblem.picture()
  var refused = Set<Diet>()
  for _, fly in reverse hopefuls {
    if refused.has(fly.diet) { continue }
    if judge(fold(fly.wings()), wanted).is_accepted() { return fly }
    refused.add(fly.diet)
  }

  none
}

// No breeding among the nymphs can bring out a gene that none of them has.
fn advice_on_lack(game: Game, nymphs: [Nymph], recipe: Genome) -> Text? {
  lacked = lacked_by(nymphs.map(it => it.genome), recipe)
  if lacked.is_empty() { return none }
  carrier = try game.book.first_where(
    fly => not fly.is_released and not lacked_by([fly.genome], recipe).any(it => lacked.has(it))
  )
  genes = lacked.map(it => it.in_words()).join(" and ")
  (verb, pronoun) = if lacked.size == 1 { ("is", "it") } else { ("are", "them") }
  "The recipe needs {genes}, which {verb} lacking in this clutch. "
    + "Breed from {carrier.name}, who has {pronoun}."
}

fn is_promising(nymph: Nymph, recipe: Genome) -> Bool {
  nymph.adult is none and has_all(nymph.genome, recipe)
}

// A meal can't be taken back.
fn can_become(eaten: Diet, recipe: Diet) -> Bool {
  Pigment.all.all(it => eaten.meals(it) <= recipe.meals(it))
}

fn has_all(genome: Genome, recipe: Genome) -> Bool {
  count_traits(genome, recipe, :shown) == traits.size
}
