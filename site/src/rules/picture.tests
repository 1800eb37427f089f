import ./collectors { regulars }
import ./genes { Lean, both, gene }
import ./pattern { Pattern }
import ./pigment { Pigment }

fn moon_on_amber(lean: Lean = :upright) -> Wings {
  genome = Genome {
    front: WingGenes { pattern: both(:moon), tint: both(:azure), lean: both(lean) },
    back: WingGenes { pattern: both(:wash), tint: both(:gold), lean: both(:upright) },
  }

  grow(genome, Diet { azure: 2, gold: 2 })
}

test "a blue moon over a gold wash folds into a green moon on amber" {
  amber = light_at(moon_on_amber(), point(10.0, -96.0))
  green = light_at(moon_on_amber(), point(-14.0, -84.0))
  expect amber.red > 220 and 160 < amber.green < 200 and amber.blue < 40
  expect green.red < 60 and green.green > 110 and green.blue < 40
  expect light_at(moon_on_amber(), point(40.0, -30.0)) == lamp
}

test "the red sun has both its rose and its gold, whichever parent gave which" (is_swapped: Bool) {
  var sun = regulars[1].emblem
  if is_swapped { sun.genome.front.tint = gene(:gold, :rose) }

  // Two meals make 7 to 9 doses. Rose then passes 35 to 44% of the green, and gold 26 to 36% of the
  // blue. The ivory of the glass and the other pigment each take a little more.
  for x in -10..=10 {
    light = light_at(sun.wings(), point(F64(x) + 0.37, -95.0))
    expect light.red > 210 and 65 < light.green < 95 and 35 < light.blue < 62
  }
}

test "the scattered shards fold into a whole moon, with no gap and no stray green" {
  moon = Pattern.moon.shape().moved(cut.heart_of_wing.x, cut.heart_of_wing.y)
  picture = fold(moon_on_amber())
  for i, spot in spots {
    if not cut.shards.any(shard => shard.contains(spot)) { continue }
    red = picture.lights[i].red
    expect if moon.contains(spot) { red < 60 } else { red > 220 }
  }
}

test "each pane holds just half of its pair's stain" (pattern: Pattern, tint: Pigment) {
  genes = WingGenes { pattern: both(pattern), tint: both(tint), lean: both(:upright) }
  wings = grow(Genome { front: genes, back: genes }, Diet {})
  for pane in [wings.front.left, wings.front.right, wings.back.left, wings.back.right] {
    expect (2 * pane.shards.count(shard => shard.stain == lamp) - pane.shards.size).abs() <= 1
  }
}

test "a lean carries the pattern to that side" {
  outer_edge = point(-18.0, -86.0)
  leaning = moon_on_amber(lean: :right)
  expect light_at(leaning, outer_edge).red > 180
  expect light_at(leaning, outer_edge.turned(8.0)).red < 60
}

test "a meal never makes any spot of the picture brighter" (
  genome: Genome,
  diet: Diet,
  meal: Pigment,
) {
  fed = diet.plus(meal) else return
  (before, after) = (grow(genome, diet), grow(genome, fed))
  for i in 0..spots.size by 13 {
    expect light_at(after, spots[i]).is_no_brighter_than(light_at(before, spots[i]))
  }
}

// A fault that fell between the spots would get past every collector.
test "no part of a wing is far from a spot, at any angle that it can rest at" {
  for degrees in [-8.0, -4.0, 0.0, 4.0, 8.0] {
    for x in -36..36 by 2 {
      for y in -132..-8 by 2 {
        on_wing = point(F64(x) + 0.37, F64(y) + 0.41)
        if not cut.outline.contains(on_wing) { continue }
        place = on_wing.turned(degrees)
        reach = if cut.shards.any(shard => shard.contains(on_wing)) { 1.4 } else { 2.8 }
        expect spots.any(spot => spot.distance(place) < reach)
      }
    }
  }
}
