// Plane geometry. As on a canvas, x grows to the right and y grows downward.
import math { pi }

pub data Point { x: F64, y: F64 }

pub fn point(x: F64, y: F64) -> Point { Point { x, y } }

pub fn radians(degrees: F64) -> F64 { degrees * pi / 180.0 }

// The point after a clockwise turn about the origin.
pub fn Point.turned(self, degrees: F64) -> Point {
  (sine, cosine) = (radians(degrees).sin(), radians(degrees).cos())
  point(@x * cosine - @y * sine, @x * sine + @y * cosine)
}

pub fn Point.scaled(self, factor: F64) -> Point { point(@x * factor, @y * factor) }

pub fn Point.toward(self, other: Point, share: F64) -> Point {
  point(@x + (other.x - @x) * share, @y + (other.y - @y) * share)
}

pub fn Point.distance(self, other: Point) -> F64 { (@x - other.x).hypot(@y - other.y) }

// A closed line through its corners.
pub data Outline { corners: List<Point> }

pub fn Outline.contains(self, spot: Point) -> Bool {
  var is_inside = false
  var from = @corners.last() else return false
  for to in @corners {
    if (from.y > spot.y) != (to.y > spot.y) {
      crossing = from.toward(to, (spot.y - from.y) / (to.y - from.y))
      if spot.x < crossing.x { is_inside = not is_inside }
    }

    from = to
  }

  is_inside
}

pub fn Outline.moved(self, x: F64, y: F64) -> Outline {
  Outline { corners: @corners.map(corner => point(corner.x + x, corner.y + y)) }
}

pub fn Outline.turned(self, degrees: F64) -> Outline {
  Outline { corners: @corners.map(corner => corner.turned(degrees)) }
}

// Completes a symmetrical outline from its right half.
pub fn Outline.mirrored(self) -> Outline {
  Outline { corners: @corners + @corners.reversed().map(corner => point(-corner.x, corner.y)) }
}

// The part of an outline in which `height` is negative. `height` has to be linear.
pub fn Outline.trimmed(self, height: fn(Point) -> F64) -> Outline {
  var corners = List<Point>()
  var from = @corners.last() else return self
  for to in @corners {
    (before, after) = (height(from), height(to))
    if (before < 0.0) != (after < 0.0) { corners.push(from.toward(to, before / (before - after))) }
    if after < 0.0 { corners.push(to) }
    from = to
  }

  Outline { corners }
}

pub fn start_at(x: F64, y: F64) -> Outline { Outline { corners: [point(x, y)] } }

pub fn Outline.line_to(take self, x: F64, y: F64) -> Outline {
  Outline { corners: @corners + [point(x, y)] }
}

const steps_in_curve = 10

// Goes on to (x, y) along a curve that's pulled toward (pull_x, pull_y).
pub fn Outline.curve_to(take self, pull_x: F64, pull_y: F64, x: F64, y: F64) -> Outline {
  (pull, end) = (point(pull_x, pull_y), point(x, y))
  start = @corners.last() else end
  curve = List.filled_by(steps_in_curve, step => {
    share = F64(step + 1) / F64(steps_in_curve)
    start.toward(pull, share).toward(pull.toward(end, share), share)
  })

  Outline { corners: @corners + curve }
}

// Part of a circle about the origin. Its angles go clockwise from straight up.
pub fn arc(radius: F64, from: F64, to: F64, steps: Size = 36) -> Outline {
  Outline {
    corners: List.filled_by(steps + 1, step => {
      point(0.0, -radius).turned(from + (to - from) * F64(step) / F64(steps))
    }),
  }
}

pub fn circle(radius: F64) -> Outline { arc(radius, 0.0, 360.0, steps: 48) }

pub fn star(tips: Size, outer: F64, inner: F64) -> Outline {
  Outline {
    corners: List.filled_by(2 * tips, corner => {
      radius = if corner % 2 == 0 { outer } else { inner }
      point(0.0, -radius).turned(180.0 * F64(corner) / F64(tips))
    }),
  }
}

// An area with any number of islands and holes. An outline that's inside another is a hole in it.
pub data Shape { outlines: List<Outline> }

pub fn Shape.contains(self, spot: Point) -> Bool {
  @outlines.count(outline => outline.contains(spot)) % 2 == 1
}

pub fn Shape.moved(self, x: F64, y: F64) -> Shape {
  Shape { outlines: @outlines.map(outline => outline.moved(x, y)) }
}
