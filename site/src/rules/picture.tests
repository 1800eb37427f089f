import ./genes { Genome, Lean, WingGenes, both }
import ./pigment { Diet }
import ./wings { grow }

fn moon_on_amber(lean: Lean = :upright) -> Wings {
  genome = Genome {
    front: WingGenes { pattern: both(:moon), tint: both(:azure), lean: both(lean) },
    back: WingGenes { pattern: both(:wash), tint: both(:gold), lean: both(:upright) },
  }

  grow(genome, Diet { azure: 2, gold: 2 })
}

test "a blue moon over a gold wash folds into a green moon on amber" {
  amber = light_at(moon_on_amber(), point(10.0, -75.0))
  green = light_at(moon_on_amber(), point(-14.0, -63.0))
  expect amber.red > 220 and 160 < amber.green < 200 and amber.blue < 40
  expect green.red < 50 and green.green > 110 and green.blue < 40
  expect light_at(moon_on_amber(), point(40.0, -30.0)) == lamp
}

test "the scattered shards fold into just two even colors" {
  wings = moon_on_amber()
  colors =
    [point(10.0, -75.0), point(-14.0, -63.0), point(40.0, -30.0)].map(it => light_at(wings, it))
  expect fold(wings).lights.all(light => colors.any(color => color.distance(light) <= 2))
}

test "every pane lacks the stain in many of its shards" (genome: Genome) {
  wings = grow(genome, Diet {})
  for pane in [wings.front.left, wings.front.right, wings.back.left, wings.back.right] {
    expect pane.shards.count(shard => shard.stain == lamp) >= pane.shards.size / 10
  }
}

test "a lean carries the pattern to that side" {
  inner_edge = point(-14.0, -63.0)
  leaning = moon_on_amber(lean: :right)
  expect light_at(leaning, inner_edge).red > 220
  expect light_at(leaning, inner_edge.turned(12.0)).red < 50
}
