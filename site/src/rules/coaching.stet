// Advice that leads a newcomer through the first emblem.
import ./clutch { Nymph }
import ./collectors { Emblem }
import ./commissions { commission }
import ./damselfly { Damselfly }
import ./game { Game }
import ./genes { Genome }
import ./pigment { Diet }
import ./rations { meals_needed }
import ./traits { lacked_by }

// The next thing to do. There's none after the first emblem, or for a player who shuts the recipe.
// The first answer that applies is given, so those that are nearest to winning come first.
pub fn next_step(game: Game) -> Text? {
  if not game.gallery.is_empty() or not game.is_recipe_open { return none }
  emblem = commission(0).emblem
  (recipe, meals) = (emblem.genome, emblem.diet)

  // Odile takes none that lacks a trait.
  lookalikes = game.book.filter(fly => not fly.is_released and fly.genome.looks_like(recipe))
  if newest_winner(lookalikes, emblem) is some(winner) {
    return "{winner.name} has all six traits, and the right colors. Show the collector."
  }

  clutch = game.pond
    else return "Four glass wings fold into one picture. To breed the one that Odile wants, start by pairing Selene and Marigold."

  nymphs = clutch.nymphs
  if nymphs.find_where(it => is_promising(it, recipe) and meals_needed(it, meals) is not none)
      is some(place) {
    return "Nymph {place + 1} has all six traits! Feed it {meals.in_words()} before it emerges."
  }

  // There's no winner, so Odile will refuse this one, but she'll say which pigments are off.
  if lookalikes.last_where(fly => fly.diet != Diet {}) is some(misfed) {
    return "{misfed.name} has all six traits. Show the collector, or if it's too pale, breed another."
  }

  if nymphs.find_where(it => is_promising(it, recipe)) is some(place) {
    return "Nymph {place + 1} has all six traits, but not the recipe's meals. Let it emerge, and breed from it."
  }

  if advice_on_lack(game, nymphs, recipe) is some(advice) { return advice }
  if nymphs.count(it => it.adult is not none) < 2 {
    return "No nymph here has all six traits, but hidden copies can show in their young. Let the best two emerge."
  }

  "Now pair two that carry what the recipe needs, at the light table."
}

// Folding is slow, and these differ only in their meals, so each diet is judged just once.
fn newest_winner(lookalikes: [Damselfly], emblem: Emblem) -> Damselfly? {
  claim if result is some(winner) { emblem.is_met_by(winner) }

  if lookalikes.is_empty() { return none }
  wanted = emblem.picture()
  var refused = Set<Diet>()
  for _, fly in reverse lookalikes {
    if refused.has(fly.diet) { continue }
    if fly.passes_for(wanted) { return fly }
    refused.add(fly.diet)
  }

  none
}

// No breeding among the nymphs can bring out a gene that none of them has.
fn advice_on_lack(game: Game, nymphs: [Nymph], recipe: Genome) -> Text? {
  lacked = lacked_by(nymphs.map(it => it.genome), recipe)
  if lacked.is_empty() { return none }
  carrier = try game.book.first_where(
    fly => not fly.is_released and not lacked_by([fly.genome], recipe).any(it => lacked.has(it))
  )
  genes = lacked.map(it => it.in_words()).join(" and ")
  (verb, pronoun) = if lacked.size == 1 { ("is", "it") } else { ("are", "them") }
  "The recipe needs {genes}, which {verb} lacking in this clutch. "
    + "Breed from {carrier.name}, who has {pronoun}."
}

// Whether it's still swimming, and has all six traits.
fn is_promising(nymph: Nymph, recipe: Genome) -> Bool {
  nymph.adult is none and nymph.genome.looks_like(recipe)
}
