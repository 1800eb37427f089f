// The outline that every wing shares, and the shards into which its veins cut it. A wing is hinged
// at the origin and points up, and its tip is 104 away.
import random
import ./shape { Outline, Point, point, start_at }

pub const outline: Outline = start_at(0.0, -104.0)
  .curve_to(33.0, -95.0, 34.0, -68.0)
  .curve_to(34.0, -44.0, 1.5, -9.0)
  .mirrored()

// Where a pattern's center lies on the wing.
pub const heart_of_wing = point(0.0, -68.0)

// Shards are this much longer than they're wide, as the cells of a real wing are.
const stretch = 1.45
const shard_width = 7.2

// Each shard is the part of the wing that's nearer to its seed than to any other.
pub const shards: List<Outline> = cut_around(scatter_seeds())

fn scatter_seeds() -> List<Point> {
  var rng = random.new(11)
  var seeds = List<Point>()
  for _ in 0..1500 {
    seed = point(rng.float() * 68.0 - 34.0, rng.float() * -104.0)
    has_room = seeds.all(other => squared_gap(seed, other) > shard_width * shard_width)
    if has_room and outline.contains(seed) { seeds.push(seed) }
  }

  seeds
}

fn cut_around(seeds: [Point]) -> List<Outline> {
  seeds.map(seed => {
    var shard = copy outline
    for other in seeds {
      if other == seed { continue }
      shard = shard.trimmed(corner => squared_gap(corner, seed) - squared_gap(corner, other))
    }

    shard
  })
}

fn squared_gap(a: Point, b: Point) -> F64 {
  (across, along) = (a.x - b.x, (a.y - b.y) / stretch)
  across * across + along * along
}
