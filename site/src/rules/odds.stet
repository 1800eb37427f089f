// What a pair's nymphs are likely to be.
import ./breeding { Luck, Toss, WingLuck, cross }
import ./genes { Genome }
import ./traits { GeneCopy, Trait, lacked_by, traits }

pub data Outcome { key shown: Text, percent: Int }

// Genes are inherited apart from each other, and each can fall in four ways. So four eggs, in which
// every gene falls the same way, cover all that can happen to any one trait.
fn four_eggs(mother: Genome, father: Genome) -> List<Genome> {
  List.filled_by(4, way => {
    toss = Toss { mother_gives_first: way < 2, father_gives_first: way % 2 == 0 }
    wings = WingLuck { pattern: toss, tint: toss, lean: toss }
    cross(mother, father, Luck { front: wings, back: wings })
  })
}

// The ways in which a trait may show, with the likeliest first.
pub fn outcomes(of: Trait, mother: Genome, father: Genome) -> List<Outcome> {
  var percents = Map<Text, Int>()
  for egg in four_eggs(mother, father) { percents.get_or_insert(of.shown_by(egg), 0) += 25 }
  percents.map((shown, percent) => Outcome { shown, percent }).sorted_by(it => -it.percent)
}

// Twelve coins can fall in this many ways.
pub const possible_eggs = 4096

// How many of the possible eggs would show all six traits of the recipe.
pub fn perfect_eggs(mother: Genome, father: Genome, recipe: Genome) -> Int {
  eggs = four_eggs(mother, father)
  var count = 1
  for it in traits { count *= eggs.count(egg => it.fit(egg, recipe) == :shown) }
  count
}

pub fn forecast(mother: Genome, father: Genome, recipe: Genome) -> Text {
  perfect = perfect_eggs(mother, father, recipe)
  if perfect == 0 { return why_not(lacked_by([mother, father], recipe)) }
  if perfect == possible_eggs { return "Every nymph will show all six traits." }
  shared = perfect.gcd(possible_eggs)
  "Each nymph has a {perfect / shared} in {(possible_eggs / shared).with_commas()} chance of all six traits."
}

fn why_not(lacked: [GeneCopy]) -> Text {
  if lacked.is_empty() {
    return "They carry all that's needed, but it will take more than one generation."
  }

  "Neither has a copy of {lacked.map(it => it.in_words()).join(", or ")}."
}
