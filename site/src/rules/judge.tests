import ./cut { heart_of_wing }
import ./genes { Genome, gene }
import ./picture { fold }
import ./pattern { Pattern }
import ./pigment { Diet }
import ./shape
import ./samples { on_amber, picture_of, well_fed }
import ./wings { Wings, grow }

fn verdict_on(shown: Picture) -> Verdict { judge(shown, picture_of(on_amber(:moon))) }

test "genes that don't show make no difference" {
  var carrier = on_amber(:moon)
  carrier.front.pattern = gene(:swift, :moon)
  carrier.back.lean = gene(:left, :right)
  expect verdict_on(picture_of(carrier)).is_accepted()
}

test "a collector can't tell which pair of wings the moon is on" {
  usual = on_amber(:moon)
  expect verdict_on(picture_of(Genome { front: usual.back, back: usual.front })).likeness > 90
}

test "one meal too few is forgiven, but an unfed nymph is too pale" {
  expect verdict_on(picture_of(on_amber(:moon), diet: Diet { azure: 2, gold: 2 })).is_accepted()
  expect not verdict_on(picture_of(on_amber(:moon), diet: Diet {})).is_accepted()
}

test "the wrong figure misses just where the two figures differ" {
  verdict = verdict_on(picture_of(on_amber(:orb)))
  for i, spot in spots {
    (orb, moon) = (covers(:orb, spot.x, spot.y), covers(:moon, spot.x, spot.y))
    expect verdict.misses.has(i) == (orb != moon)
  }

  // The figures differ over about 900 square units, and a wing has about 4,900.
  expect 80 <= verdict.likeness <= 84
}

fn covers(figure: Pattern, x: F64, y: F64) -> Bool {
  figure.shape().contains(shape.point(x - heart_of_wing.x, y - heart_of_wing.y))
}

test "a single step of lean is noticed" {
  var tipped = on_amber(:moon)
  tipped.front.lean = gene(:upright, :right)
  expect not verdict_on(picture_of(tipped)).is_accepted()
}

test "the likeness is the share of marks that are kept, over the spots where either has a wing" (
  genome: Genome,
  diet: Diet,
) {
  set_time_limit(120s)
  (shown, wanted) = (grow(genome, diet), grow(on_amber(:moon, lean: :left), well_fed))
  (seen, emblem) = (fold(shown), fold(wanted))
  var marks = 0, kept = 0
  for i, spot in spots {
    if not has_wing_at(shown, spot) and not has_wing_at(wanted, spot) { continue }
    gap = seen.lights[i].distance(emblem.lights[i])
    marks += 120
    kept += if gap <= 26 { 120 } else { max(120 - gap, 0) }
  }

  expect judge(seen, emblem).likeness == 100 * kept / marks
}

fn has_wing_at(wings: Wings, spot: shape.Point) -> Bool {
  [wings.front.left, wings.front.right, wings.back.left, wings.back.right].any(
    it => it.covers(spot)
  )
}
