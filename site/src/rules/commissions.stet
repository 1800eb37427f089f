// The order of commissions. After the regular collectors, travelers come without end.
import random
import ./collectors { Commission, Emblem, regulars }
import ./color_names { name_of }
import ./genes { Genome, Lean, both, gene, wing_genes }
import ./pattern { Pattern }
import ./pigment { Diet, Pigment }
import ./wings { tint_of }

// The commission that's open once `finished` of them are done.
pub fn commission(finished: Size) -> Commission { regulars.get(finished) else traveler(finished) }

const homes = [
  "Chartres", "Murano", "Shiraz", "Kyoto", "Oaxaca", "Bergen", "Fez", "Lalibela", "Cusco",
]

fn traveler(number: Size) -> Commission {
  Commission {
    collector: "A traveler from {homes[number % homes.size]}",
    plea: "Word of your damselflies has reached us. I've come a long way for this one.",
    thanks: "It was worth every mile. They won't believe it at home.",
    emblem: dream_up(number),
  }
}

fn dream_up(number: Size) -> Emblem {
  var rng = random.new(number)

  // Taking the patterns in turn keeps one traveler's emblem unlike the last one's.
  figures = Pattern.all.filter(it => it.is_figure)
  grounds = Pattern.all.filter(it => not it.is_figure)
  (figure, ground) = (figures[number % figures.size], grounds[number % grounds.size])
  lean = both(pick(Lean.all, edit rng))

  // The figure has a pigment that the ground lacks, so that it stands out.
  var pigments = List.filled_by(3, i => Pigment.all[i])
  rng.shuffle(edit pigments)
  ground_tint = gene(pigments[1], pick(pigments[1..], edit rng))
  genome = Genome {
    front: wing_genes(both(figure), both(pigments[0]), lean: lean),
    back: wing_genes(both(ground), ground_tint, lean: lean),
  }

  var diet = Diet {}
  while diet.plus(pick([pigments[0], ground_tint.from_mother, ground_tint.from_father], edit rng))
      is some(fed) {
    diet = fed
  }

  Emblem { title: title_of(genome, diet), genome, diet }
}

fn pick<T: Copy>(choices: [T], edit rng: random.Rng) -> T { choices[rng.below(choices.size)] }

fn title_of(genome: Genome, diet: Diet) -> Text {
  (figure, ground) = (genome.front.shown_pattern(), genome.back.shown_pattern())
  (front, back) = (tint_of(genome.front, diet), tint_of(genome.back, diet))
  figure_color = name_of(if ground is :wash | :night { front.through(back) } else { front })
  "The {figure_color} {figure.name} and the {name_of(back)} {ground.name}"
}
