fn wings(pattern: Gene<Pattern>, lean: Gene<Lean>) -> WingGenes {
  wing_genes(pattern, both(:gold), lean: lean)
}

test "an orb hides a moon, whichever parent it came from" {
  expect wings(gene(:orb, :moon), both(:upright)).shown_pattern() == :orb
  expect wings(gene(:moon, :orb), both(:upright)).shown_pattern() == :orb
  expect wings(both(:moon), both(:upright)).shown_pattern() == :moon
}

test "leans add up" {
  expect wings(both(:orb), gene(:left, :right)).lean_steps() == 0
  expect wings(both(:orb), gene(:upright, :right)).lean_steps() == 1
  expect wings(both(:orb), both(:left)).lean_steps() == -2
}
