// The patterns that a pair of wings can inherit. Each is the area of the wing that takes a stain.
import json { Json }
import ./shape { Outline, Shape, arc, circle, star, start_at }

// A pattern hides any that's below it in this table.
pub table Pattern | label: Str | is_figure: Bool {
  orb             | "Orb"      | true
  moon            | "Moon"     | true
  heart           | "Heart"    | true
  star            | "Star"     | true
  sail            | "Sail"     | true
  tulip           | "Tulip"    | true
  swift           | "Swift"    | true
  rays            | "Rays"     | false
  wash            | "Wash"     | false
  tide            | "Tide"     | false
  halo            | "Halo"     | false
  night           | "Night"    | false
}

pub Pattern is Json

// The shape is centered on the origin, and a wing's edge is about 32 from there.
pub fn Pattern.shape(self) -> Shape {
  outlines: List<Outline> = match self {
    :orb => [circle(18.0)]
    :moon => [crescent()]
    :heart => [heart()]
    :star => [star(5, 23.0, 10.0).moved(0.0, 1.0)]
    :sail => boat()
    :tulip => tulip()
    :swift => [swift()]
    :rays => List.filled_by(
      9,
      ray => arc(90.0, -11.0, 11.0, steps: 1).line_to(0.0, 0.0).turned(40.0 * F64(ray)),
    )
    :wash => [everywhere()]
    :tide => [waves()]
    :halo => [everywhere(), circle(25.0)]
    :night => [everywhere()] + sparkles()
  }

  Shape { outlines }
}

fn everywhere() -> Outline { arc(130.0, 45.0, 315.0, steps: 3) }

fn crescent() -> Outline {
  rim = arc(23.0, 35.0, -215.0)
  bite = arc(18.85, 181.0, 359.0).moved(13.0, 0.0)
  Outline { corners: rim.corners + bite.corners }.turned(-25.0).moved(1.0, 0.0)
}

fn heart() -> Outline {
  start_at(0.0, -9.0)
    .curve_to(4.0, -18.0, 12.0, -18.0)
    .curve_to(22.0, -17.0, 22.0, -6.0)
    .curve_to(21.0, 6.0, 0.0, 22.0)
    .mirrored()
}

fn boat() -> List<Outline> {
  [
    start_at(-1.0, -26.0).curve_to(15.0, -14.0, 18.0, 6.0).line_to(-1.0, 6.0),
    start_at(-4.0, -19.0).line_to(-4.0, 6.0).line_to(-19.0, 6.0).curve_to(-9.0, -5.0, -4.0, -19.0),
    start_at(22.0, 9.0).curve_to(19.0, 17.0, 12.0, 19.0).mirrored(),
  ]
}

fn tulip() -> List<Outline> {
  flower = start_at(0.0, -26.0)
    .curve_to(4.0, -22.0, 6.0, -16.0)
    .curve_to(9.0, -21.0, 14.0, -23.0)
    .curve_to(18.0, 1.0, 2.0, 3.0)
    .line_to(2.0, 19.0)
    .curve_to(7.0, 7.0, 20.0, 6.0)
    .curve_to(17.0, 22.0, 2.0, 26.0)
    .line_to(2.0, 32.0)
  [flower.mirrored()]
}

fn swift() -> Outline {
  start_at(0.0, -21.0)
    .curve_to(4.0, -18.0, 4.0, -12.0)
    .curve_to(22.0, -16.0, 27.0, 7.0)
    .curve_to(16.0, -4.0, 4.5, 0.0)
    .curve_to(2.0, 9.0, 10.0, 24.0)
    .curve_to(3.0, 18.0, 0.0, 12.0)
    .mirrored()
    .turned(30.0)
}

fn waves() -> Outline {
  var sea = start_at(-45.0, 9.0)
  for crest in 0..6 {
    x = -45.0 + 15.0 * F64(crest)
    sea = sea.curve_to(x + 9.0, 18.0, x + 15.0, 9.0)
  }

  sea.line_to(45.0, 90.0).line_to(-45.0, 90.0)
}

const night_sky = [
  (-4.0, -28.0, 6.0),
  (-21.0, -19.0, 4.5),
  (21.0, -12.0, 6.5),
  (-25.0, 8.0, 3.5),
  (25.0, 3.0, 3.5),
  (-17.0, 25.0, 4.5),
  (8.0, 21.0, 6.0),
  (-1.0, 40.0, 4.5),
]

fn sparkles() -> List<Outline> {
  night_sky.map(((x, y, size)) => star(4, size, size * 0.36).moved(x, y))
}
