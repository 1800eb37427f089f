// A simple player, who checks that the game can be won, and that it takes neither one step nor
// ages.
import json
import ./clutch { clutch_size, lay_eggs }
import ./collectors { Emblem, regulars }
import ./commissions { commission }
import ./game { Game }
import ./genes { Genome }
import ./pigment { Pigment }
import ./traits { count_traits, lacked_by }

fn merit(genome: Genome, recipe: Genome) -> Int {
  3 * count_traits(genome, recipe, :shown) + 2 * count_traits(genome, recipe, :carried)
}

// A good pair is near the recipe, and between them they carry as much of it as they can.
fn choose_pair(edit game: Game, recipe: Genome) {
  merits = game.book.map(fly => merit(fly.genome, recipe))
  var best = (0, 1), best_promise = -1000
  for a, mother in game.book {
    for b in 0..a {
      if merits[a] + merits[b] < best_promise { continue }
      promise =
        merits[a] + merits[b] - 12 * lacked_by([mother.genome, game.book[b].genome], recipe).size
      if promise >= best_promise { (best, best_promise) = ((a, b), promise) }
    }
  }

  game.choose(best.0)
  game.choose(best.1)
}

// Breeds one clutch, raises its best two nymphs, and says whether the collector took one.
fn try_a_clutch(edit game: Game, emblem: Emblem) -> Bool {
  choose_pair(edit game, emblem.genome)
  game.pair(lay_eggs())
  nymphs = (game.pond else panic("they didn't lay")).nymphs
  places = List.filled_by(clutch_size, place => place)
  for place in places.sorted_by(it => -merit(nymphs[it].genome, emblem.genome))[..2] {
    for meal in Pigment.all {
      for _ in 0..emblem.diet.meals(meal) { _ = game.feed(place, meal) }
    }

    if game.show(game.emerge(place) else panic("it didn't emerge")) { return true }
  }

  false
}

// Satisfies this many collectors in turn, and returns how many clutches each took, giving up at 30.
pub fn play(edit game: Game, collectors: Size) -> List<Int> {
  var needed = List<Int>()
  for _ in 0..collectors {
    emblem = commission(game.gallery.size).emblem
    var clutches = 1
    while clutches < 30 and not try_a_clutch(edit game, emblem) { clutches += 1 }
    needed.push(clutches)
  }

  needed
}

test "every regular and two travelers can be satisfied, in a few clutches each" {
  set_time_limit(120s)
  var game = Game()
  needed = play(edit game, regulars.size + 2)
  expect needed.all(clutches => clutches <= 12)
  expect needed[..regulars.size].all(clutches => clutches >= 2)
  expect json.try_decode<Game>(json.encode(game)) == game
}
