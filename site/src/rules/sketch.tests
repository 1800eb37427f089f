import ./samples { sunburst, upright }
import ./wild { founders }

test "a sketch of Selene has what she shows, and a change of tint drops the meals it can't use" {
  selene = sketch_of(founders[0].genome, founders[0].diet)
  expect selene.front == upright(:moon, :azure, :rose)
    and selene.back == upright(:rays, :gold, :gold)
  expect selene.diet == Diet { azure: 2, rose: 2, gold: 1 }

  bluer = selene.with_side(:front, upright(:moon, :azure, :azure))
  expect bluer.diet == Diet { azure: 2, gold: 1 }
  expect bluer.with_diet(Diet { azure: 2, rose: 1, gold: 1 }) == bluer
}

test "meals stay while the other pair of wings has their pigment" {
  expect sunburst().with_side(:back, upright(:rays, :gold, :gold)).diet == sunburst().diet
}

// The diet may have a pigment that the genes don't, as in a save from the first release.
test "a sketch of anything has the same wings as it does" (genome: Genome, diet: Diet) {
  set_time_limit(120s)
  sketch = sketch_of(genome, diet)
  expect grow(sketch.genome(), sketch.diet) == grow(genome, diet)
}
