import ./collectors { regulars }
import ./commissions { commission }
import ./genes { Gene, Genome, Lean, both, gene, wing_genes }
import ./judge { judge }
import ./pattern { Pattern }
import ./pigment { Diet, Pigment }
import ./samples { on_amber, picture_of }
import ./wording { words_of }

fn said_about(shown: Picture, collector: Size = 0) -> List<Text> {
  emblem = commission(collector).emblem.picture()
  remarks(shown, emblem, judge(shown, emblem)).map(words_of)
}

fn likeness_of(shown: Picture, collector: Size = 0) -> Int {
  judge(shown, commission(collector).emblem.picture()).likeness
}

fn names_a_pigment(words: Str) -> Bool { Pigment.all.any(it => words.contains(it.name)) }

fn blames_the_shape(words: Str) -> Bool { words.ends_with("The shape is wrong, or out of place.") }

fn blames_the_angle(words: Str) -> Bool { words.ends_with("The wings rest at the wrong angle.") }

expect said_about(picture_of(on_amber(:moon))) == []

test "an orb has green in the moon's hollow, and lacks the moon's outer rim" {
  expect said_about(picture_of(on_amber(:orb))) == [
    "In the middle, I see green where I want amber. The shape is wrong, or out of place.",
    "Low down, I see amber where I want green. The shape is wrong, or out of place.",
  ]
}

test "rays leave bare glass where the wash should be, which no meal can stain" {
  var genome = on_amber(:moon)
  genome.back.pattern = both(:rays)
  shown = picture_of(genome)
  said = said_about(shown)
  expect likeness_of(shown) == 54 and said[0].contains("I see ivory where I want amber")
  expect said.all(blames_the_shape) and not said.any(names_a_pigment)
}

test "one step of lean is blamed on the angle, and on no pigment" {
  var genome = on_amber(:moon)
  genome.front.lean = gene(:left, :upright)
  shown = picture_of(genome)
  said = said_about(shown)
  expect likeness_of(shown) == 71
  expect blames_the_angle(said[0]) and not said.any(names_a_pigment)
}

test "stained glass where bare glass is wanted is a wrong shape too" {
  heart = regulars[2].emblem
  var genome = copy heart.genome
  genome.back.pattern = both(:wash)
  said = said_about(picture_of(genome, diet: heart.diet), collector: 2)
  expect said[0].contains("where I want ivory") and said.all(blames_the_shape)
}

test "bare glass against empty air is a wrong angle, and doesn't make the shape wrong" {
  heart = regulars[2].emblem
  var genome = copy heart.genome
  genome.front.lean = both(:left)
  expect said_about(picture_of(genome, diet: heart.diet), collector: 2) == [
    "At the upper left, I see ivory where I want empty air. The wings rest at the wrong angle.",
    "Low down, the ivory is the wrong shade. Get the angle right first.",
    "In the middle, I see amber where I want red. Get the angle right first.",
  ]
}

test "a wrong pigment goes unmentioned until the shape is right" {
  hungry = Diet { azure: 2 }
  expect not said_about(picture_of(on_amber(:orb), diet: hungry)).any(names_a_pigment)
  expect said_about(picture_of(on_amber(:moon), diet: hungry)).any(names_a_pigment)
}

test "rays in back are blamed on the shape, though the gold is wanting too" {
  var genome = on_amber(:moon)
  genome.back.pattern = both(:rays)
  hungry = Diet { azure: 2 }
  shown = picture_of(genome, diet: hungry)
  said = said_about(shown)
  expect likeness_of(shown) == 35 and said.count(it => it.contains("I see ivory")) == 1
  expect said.all(blames_the_shape) and not said.any(names_a_pigment)
  expect likeness_of(picture_of(on_amber(:moon), diet: hungry)) == 62
}

test "a halo for a traveler's wash, or a wash for their halo, is blamed on the shape" {
  (request, ground, complaint) =
    each((22, Pattern.halo, "I see ivory where"), (24, Pattern.wash, "where I want ivory"))

  emblem = commission(request - 1).emblem
  var genome = copy emblem.genome
  genome.back.pattern = both(ground)
  shown = picture_of(genome, diet: emblem.diet)
  said = said_about(shown, collector: request - 1)
  expect likeness_of(shown, collector: request - 1) == 63 and said.any(it => it.contains(complaint))
  expect said.all(blames_the_shape) and not said.any(names_a_pigment)
}

test "a pale green that's called ivory isn't bare, so a design that lacks a meal is told so" {
  var genome = on_amber(:swift)
  genome.front.lean = gene(:upright, :right)
  (genome.back.tint, genome.back.lean) = (gene(:azure, :gold), gene(:left, :upright))
  (shown, design) = (picture_of(genome, diet: Diet {}), picture_of(genome, diet: Diet { azure: 1 }))
  verdict = judge(shown, design)
  expect verdict.misses.any(i => describe(shown, design, i).seen == "ivory")
  said = remarks(shown, design, verdict)
  expect not said.is_empty() and said.all(it => words_of(it).ends_with("It needs more azure."))
}

test "bare glass that isn't in the largest faults gets one remark, at a dot that's called ivory" {
  design = Genome {
    front: wing_genes(both(:orb), both(:rose)),
    back: wing_genes(both(:night), both(:rose), lean: gene(:left, :upright)),
  }

  var genome = copy design
  genome.front.pattern = both(:moon)
  (shown, wanted) = (picture_of(genome, diet: Diet {}), picture_of(design, diet: Diet { rose: 4 }))
  verdict = judge(shown, wanted)
  expect verdict.likeness == 46
  expect remarks(shown, wanted, verdict).map(words_of)
    == ["Low down, I see pink where I want ivory. The shape is wrong, or out of place."]
}

test "an eclipse with its leans swapped has the right outline, so its shape is out of place" {
  eclipse = regulars[6].emblem
  var genome = copy eclipse.genome
  (genome.front.lean, genome.back.lean) = (both(:left), both(:upright))
  shown = picture_of(genome, diet: eclipse.diet)
  said = said_about(shown, collector: 6)
  expect likeness_of(shown, collector: 6) == 26
  expect said.any(blames_the_shape) and not said.any(names_a_pigment)
}

test "a nymph that had the wrong meals is told which pigments to change" {
  expect said_about(picture_of(on_amber(:moon), diet: Diet { azure: 2 }))
    == ["Low down, I see yellow where I want amber. It needs more gold."]
  expect said_about(picture_of(on_amber(:moon), diet: Diet { gold: 5 }))
    == ["In the middle, the green is the wrong shade. It needs more azure, and less gold."]
}

test "a wrong lean is the first thing that's mentioned" {
  first = said_about(picture_of(on_amber(:moon, lean: :right)))[0]
  expect first.contains("right, I see") and first.ends_with("The wings rest at the wrong angle.")
}

type Regular = Int where 0 <= it < 8

// Figures are bred in front, and grounds in back.
test "a recipe with any one pattern changed is blamed on its shape, and on no pigment" {
  set_time_limit(120s)
  var refusals = 0
  for collector, regular in regulars {
    for pattern in Pattern.all {
      var genome = copy regular.emblem.genome
      edit genes = if pattern.is_figure { genome.front } else { genome.back }
      if genes.shown_pattern() == pattern { continue }
      genes.pattern = both(pattern)
      said = said_about(picture_of(genome, diet: regular.emblem.diet), collector: collector)
      expect said.any(blames_the_shape) and not said.any(names_a_pigment)
      refusals += 1
    }
  }

  expect refusals == 80
}

test "a recipe with any one lean changed is blamed first on its angle, and on no pigment" (
  collector: Regular,
  is_in_front: Bool,
  lean: Gene<Lean>,
) {
  set_time_limit(120s)
  emblem = regulars[collector].emblem
  var genome = copy emblem.genome
  if is_in_front { genome.front.lean = lean } else { genome.back.lean = lean }
  if genome.looks_like(emblem.genome) { return }
  said = said_about(picture_of(genome, diet: emblem.diet), collector: collector)
  expect blames_the_angle(said[0]) and not said.any(names_a_pigment)
}

test "a recipe with only its meals changed is blamed on pigments, and on nothing else" (
  collector: Regular,
  diet: Diet,
) {
  set_time_limit(120s)
  said = said_about(picture_of(regulars[collector].emblem.genome, diet: diet), collector: collector)
  expect said.all(names_a_pigment)
  expect not said.any(blames_the_shape) and not said.any(blames_the_angle)
}

test "a refusal always comes with remarks, which point at spots that miss" (
  genome: Genome,
  diet: Diet,
) {
  set_time_limit(120s)
  (shown, emblem) = (picture_of(genome, diet: diet), picture_of(on_amber(:moon)))
  verdict = judge(shown, emblem)
  said = remarks(shown, emblem, verdict)
  expect said.is_empty() == verdict.is_accepted()
  expect said.all(remark => verdict.misses.any(i => spots[i] == remark.spot))
}
