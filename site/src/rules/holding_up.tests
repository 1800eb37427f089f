// Lighting a design, and breeding the damselfly that lights it.
import json
import ./breeding { Luck, Toss, WingLuck }
import ./damselfly { Damselfly, Id }
import ./game { Game }
import ./genes { Gene, Genome, WingGenes, gene }
import ./pattern { Pattern }
import ./pigment { Diet, Pigment }
import ./sample_saves { game_with_gifts }
import ./samples { aiming, game_with_pale_winner, the_moon }
import ./sketch { Sketch, WingSketch, sketch_of }
import ./stock { gives_lean, gives_pattern, gives_tint }
import ./traits { Wing }

test "only an adult at home that passes lights the aim, and then it can't be aimed at again" {
  var game = aiming(game_with_pale_winner(), "My moon", the_moon())
  for id in [0, 1] { game.choose(id) }
  game.release(5)
  before = copy game
  expect not game.hold_up(1) and not game.hold_up(5) and not game.hold_up(6) and game == before

  game.call_back(5)
  expect game.hold_up(5) and game.portfolio.designs[0].window == 5
  expect game.gallery == [] and game.book.size == 6 and not game.hold_up(5)
  game.aim_at(each(before.portfolio.designs[0], copy game.portfolio.designs[0]))
  expect game.portfolio.aimed() is none
}

// The coins by which each parent passes on its copy of the wanted genes, wherever it has that copy.
fn coins_for(wanted: WingGenes, mother: WingGenes, father: WingGenes) -> WingLuck {
  WingLuck {
    pattern: coin_for(wanted.pattern, mother.pattern, father.pattern),
    tint: coin_for(wanted.tint, mother.tint, father.tint),
    lean: coin_for(wanted.lean, mother.lean, father.lean),
  }
}

fn coin_for<T: Equal>(wanted: Gene<T>, mother: Gene<T>, father: Gene<T>) -> Toss {
  Toss {
    mother_gives_first: mother.from_mother == wanted.from_mother,
    father_gives_first: father.from_mother == wanted.from_father,
  }
}

// Pairs two, and raises their luckiest egg. `wanted` has the copies to get from each, in that
// order.
fn raise(edit game: Game, mother: Id, father: Id, wanted: Genome, diet: Diet = Diet {}) -> Id {
  for id in [mother, father] { game.choose(id) }
  if game.light_table.left != mother {
    return raise(edit game, father, mother, mixed(wanted, 1, 0), diet: diet)
  }

  (hers, his) = (game.book[mother].genome, game.book[father].genome)
  game.pair([
    Luck {
      front: coins_for(wanted.front, hers.front, his.front),
      back: coins_for(wanted.back, hers.back, his.back),
    },
  ])

  for meal in Pigment.all {
    for _ in 0..diet.meals(meal) { expect game.feed(0, meal) }
  }

  game.emerge(0) else panic("it didn't emerge")
}

// Makes each gene from two of its own copies, where 0 is the mother's and 1 is the father's.
fn mixed(genome: Genome, first: Size, second: Size) -> Genome {
  [front, back] = [genome.front, genome.back].map(it => WingGenes {
    pattern: two_of(it.pattern, first, second),
    tint: two_of(it.tint, first, second),
    lean: two_of(it.lean, first, second),
  }) else panic("there are two pairs of wings")

  Genome { front, back }
}

fn two_of<T: Copy>(original: Gene<T>, first: Size, second: Size) -> Gene<T> {
  copies = [original.from_mother, original.from_father]
  gene(copies[first], copies[second])
}

// Goes through the wild stock, to gather in one damselfly one of the two copies of every gene.
fn gather(edit game: Game, wanted: Genome, side: Size) -> Id {
  var carrier: Id = 0
  wild = game.book.count(fly => fly.is_wild())
  for id in 1..wild {
    carrier = raise(edit game, carrier, id, mixed(wanted, side, side))
  }

  carrier
}

fn pick<T: Copy>(choices: [T], number: u8) -> T { choices[Int(number) % choices.size] }

fn offered(book: [Damselfly], wing: Wing, picks: [u8; 4]) -> WingSketch {
  tints = Pigment.all.filter(it => gives_tint(book, wing, it))
  WingSketch {
    pattern: pick(Pattern.all.filter(it => gives_pattern(book, wing, it)), picks[0]),
    first_tint: pick(tints, picks[1]),
    second_tint: pick(tints, picks[2]),
    lean_steps: pick([-2, -1, 0, 1, 2].filter(it => gives_lean(book, wing, it)), picks[3]),
  }
}

test "whatever the board offers can be kept, bred from the wild stock, and lit" (
  request: u8,
  front: [u8; 4],
  back: [u8; 4],
  diet: Diet,
) {
  set_time_limit(180s)
  stocked = game_with_gifts(Int(request) % 8)
  sketch = Sketch(offered(stocked.book, :front, front), offered(stocked.book, :back, back), diet)
  var game = aiming(stocked, "Mine", sketch)
  mother = gather(edit game, sketch.genome(), 0)
  father = gather(edit game, sketch.genome(), 1)
  id = raise(edit game, mother, father, sketch.genome(), diet: sketch.diet)
  expect sketch_of(game.book[id].genome, game.book[id].diet).is_like(sketch) and game.hold_up(id)
  expect json.try_decode<Game>(json.encode(game)) == game
}
