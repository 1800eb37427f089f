// The outline that every wing shares, and the shards into which its veins cut it. A wing is hinged
// at the origin and points up, and its tip is 131 away.
import random
import ./shape { Outline, Point, point, start_at }

pub const outline: Outline = start_at(0.0, -131.0)
  .curve_to(34.0, -124.0, 35.0, -91.0)
  .curve_to(35.0, -69.0, 19.0, -47.0)
  .curve_to(4.5, -28.0, 1.3, -4.0)
  .mirrored()

// Where a pattern's center lies on the wing.
pub const heart_of_wing = point(0.0, -89.0)

// A border of small beads runs round the wing, and the larger shards fill the field inside it.
const field = Outline {
  corners: outline.corners.map(corner => corner.toward(heart_of_wing, 0.075)),
}

pub const beads: List<Outline> = cut_border()

fn cut_border() -> List<Outline> {
  var pieces = List<Outline>()
  for first in 0..outline.corners.size - 1 by 2 {
    end = min(first + 3, outline.corners.size)
    pieces.push(Outline {
      corners: outline.corners[first..end] + field.corners[first..end].reversed(),
    })
  }

  pieces
}

// Shards are this much longer than they're wide, as the cells of a real wing are.
const stretch = 1.45
const shard_width = 6.4

// Each shard is the part of the field that's nearer to its seed than to any other. They're listed
// from the heart of the wing outward.
pub const shards: List<Outline> = cut_around(scatter_seeds())

fn scatter_seeds() -> List<Point> {
  var rng = random.new(11)
  var seeds = List<Point>()
  for _ in 0..3000 {
    seed = point(rng.float() * 64.0 - 32.0, rng.float() * -128.0)
    has_room = seeds.all(other => squared_gap(seed, other) > shard_width * shard_width)
    if has_room and field.contains(seed) { seeds.push(seed) }
  }

  seeds.sorted_by(seed => seed.distance(heart_of_wing).to_int_clamped(0, 200))
}

fn cut_around(seeds: [Point]) -> List<Outline> {
  seeds.map(seed => {
    var shard = copy field
    for other in seeds {
      if other == seed { continue }
      shard = shard.trimmed(corner => squared_gap(corner, seed) - squared_gap(corner, other))
    }

    shard
  })
}

fn squared_gap(a: Point, b: Point) -> F64 {
  (across, along) = (a.x - b.x, (a.y - b.y) / stretch)
  across * across + along * along
}
