// The picture that appears when a lamp shines through four folded wings.
import ./cut
import ./light { Light, lamp }
import ./shape { Point, point }
import ./wings { Wings, degrees_in_lean_step }

pub const spot_spacing = 2.4

// A picture is looked at in these spots, which are all over the area that folded wings can reach.
pub const spots: List<Point> = lay_out_spots()

fn lay_out_spots() -> List<Point> {
  var found = List<Point>()
  for row in 2..64 {
    for column in -22..22 {
      stagger = if row % 2 == 0 { 0.25 } else { 0.75 }
      spot = point(F64(column) + stagger, F64(row) * -0.866).scaled(spot_spacing)
      if is_in_reach(spot) { found.push(spot) }
    }
  }

  found
}

fn is_in_reach(spot: Point) -> Bool {
  [-2.0, 0.0, 2.0].any(steps => cut.outline.contains(spot.turned(steps * degrees_in_lean_step)))
}

// The light at each of the spots, and whether any wing is there. Only `fold` can make one, so
// every picture comes from wings.
pub type Picture { pub readonly lights: List<Light>, pub readonly is_glazed: List<Bool> }
  claim @lights.size == spots.size and @is_glazed.size == spots.size

pub fn fold(wings: Wings) -> Picture {
  claim every i, spot in spots { result.lights[i] == light_at(wings, spot) }

  Picture {
    lights: spots.map(spot => light_at(wings, spot)),
    is_glazed: spots.map(spot => wings.front.left.covers(spot) or wings.back.left.covers(spot)),
  }
}

pub fn light_at(wings: Wings, spot: Point) -> Light {
  spec panes = [wings.back.left, wings.back.right, wings.front.left, wings.front.right]

  // Overlapping never adds light, so the picture is no brighter than any one of its panes.
  claim every pane in panes { result.is_no_brighter_than(pane.glass_at(spot)) }

  // It's what's left of the lamp after all four panes, and nothing else.
  spec glass = panes.map(pane => pane.glass_at(spot))
  claim result == glass[0].through(glass[1]).through(glass[2]).through(glass[3])

  lamp
    .through(wings.back.left.glass_at(spot))
    .through(wings.back.right.glass_at(spot))
    .through(wings.front.left.glass_at(spot))
    .through(wings.front.right.glass_at(spot))
}
