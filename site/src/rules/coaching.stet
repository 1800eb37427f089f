// Advice that leads a newcomer through the first emblem.
import ./commissions { commission }
import ./game { Game, Nymph }
import ./genes { Genome }
import ./pigment { Diet, Pigment }
import ./traits { count_traits, traits }

// The next thing to do. There's none after the first emblem, or for a player who shuts the recipe.
pub fn next_step(game: Game) -> Text? {
  if not game.gallery.is_empty() or not game.is_recipe_open { return none }
  emblem = commission(0).emblem
  clutch = game.pond
    else return "Four glass wings fold into one picture. To breed the one that Odile wants, start by pairing Selene and Marigold."

  ready = game.book.last_where(
    fly => not fly.is_released and has_all(fly.genome, emblem.genome) and fly.diet != Diet {}
  )
  best = clutch.nymphs.find_where(
    it => is_promising(it, emblem.genome) and can_become(it.diet, emblem.diet)
  )
  if ready is some(fly) and (best is none or fly.diet == emblem.diet) {
    "{fly.name} has all six traits. Show the collector, or if it's too pale, breed another."
  } else if best is some(place) {
    "Nymph {place + 1} has all six traits! Feed it {emblem.diet.in_words()} before it emerges."
  } else if clutch.nymphs.find_where(it => is_promising(it, emblem.genome)) is some(place) {
    "Nymph {place + 1} has all six traits, but not the recipe's meals. Let it emerge, and breed from it."
  } else if clutch.nymphs.count(it => it.adult is not none) < 2 {
    "No nymph here has all six traits, but hidden copies can show in their young. Let the best two emerge."
  } else {
    "Now pair two that carry what the recipe needs, at the light table."
  }
}

fn is_promising(nymph: Nymph, recipe: Genome) -> Bool {
  nymph.adult is none and has_all(nymph.genome, recipe)
}

// A meal can't be taken back.
fn can_become(eaten: Diet, recipe: Diet) -> Bool {
  Pigment.all.all(it => eaten.meals(it) <= recipe.meals(it))
}

fn has_all(genome: Genome, recipe: Genome) -> Bool {
  count_traits(genome, recipe, :shown) == traits.size
}
