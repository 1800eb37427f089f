// What a collector says about the spots that miss. Like the verdict, it comes from pictures alone.
import ./color_names { name_of }
import ./cut { heart_of_wing }
import ./judge { Verdict }
import ./light { Light }
import ./picture { Picture, spots }
import ./pigment { Pigment }
import ./shape { Point, point }

const most_remarks = 3

// A fault that takes up less than this share of the misses isn't worth a remark of its own.
const least_percent = 4

// The collector points at `spot` while saying `words`.
pub data Remark { spot: Point, words: Text }

type Fault = out_of_line | too_much(Pigment) | too_little(Pigment)

data Miss { spot: Point, fault: Fault, seen: Text, wanted: Text }

// Wings that rest at the wrong angle spoil everything else, so that comes first. The other faults
// come in order of size.
pub fn remarks(shown: Picture, emblem: Picture, verdict: Verdict) -> List<Remark> {
  var by_fault = Map<Fault, List<Miss>>()
  for i in verdict.misses {
    miss = describe(shown, emblem, i)
    by_fault.get_or_insert(miss.fault, []).push(miss)
  }

  var groups = by_fault.values().filter(it => 100 * it.size >= least_percent * verdict.misses.size)
  groups.sort_by(group => (group[0].fault != :out_of_line, -group.size))
  groups.truncate(most_remarks)
  groups.map(group => remark_on(typical(group)))
}

fn describe(shown: Picture, emblem: Picture, i: Size) -> Miss {
  (seen, wanted) = (shown.lights[i], emblem.lights[i])
  is_in_line = shown.is_glazed[i] == emblem.is_glazed[i]
  Miss {
    spot: spots[i],
    fault: if is_in_line { color_fault(seen, wanted) } else { :out_of_line },
    seen: if shown.is_glazed[i] { name_of(seen) } else { "empty air" },
    wanted: if emblem.is_glazed[i] { name_of(wanted) } else { "empty air" },
  }
}

// Each pigment mostly takes away one primary color. Glass takes a share of the light and not an
// amount, so the pigment to blame is the one whose primary is off by the greatest ratio.
fn color_fault(seen: Light, wanted: Light) -> Fault {
  blamed = Pigment.all.max_by(pigment => ratio(primary(seen, pigment), primary(wanted, pigment)))
    else panic("there are no pigments")
  if primary(seen, blamed) < primary(wanted, blamed) {
    :too_much(blamed)
  } else {
    :too_little(blamed)
  }
}

fn primary(light: Light, pigment: Pigment) -> Int {
  match pigment {
    :azure => light.red
    :rose => light.green
    :gold => light.blue
  }
}

// The larger level as a percentage of the smaller. The margin keeps black from dividing by zero.
fn ratio(a: Int, b: Int) -> Int {
  margin = 8
  100 * (max(a, b) + margin) / (min(a, b) + margin)
}

// Of the misses that have the group's commonest colors, this finds the one that's most surrounded.
fn typical(group: [Miss]) -> Miss {
  var by_colors = Map<(Text, Text), List<Miss>>()
  for miss in group {
    by_colors.get_or_insert((miss.seen, miss.wanted), []).push(miss)
  }

  alike = by_colors.values().max_by(misses => misses.size) else panic("a group is never empty")
  alike.max_by(miss => alike.count(other => other.spot.distance(miss.spot) < 10.0))
    else panic("a group is never empty")
}

fn remark_on(miss: Miss) -> Remark {
  complaint = if miss.seen == miss.wanted {
    "the {miss.wanted} is the wrong shade"
  } else {
    "I see {miss.seen} where I want {miss.wanted}"
  }

  advice = match miss.fault {
    :out_of_line => "The wings rest at the wrong angle."
    :too_much(pigment) => "There's too much {pigment.name} there."
    :too_little(pigment) => "It needs more {pigment.name} there."
  }

  Remark { spot: miss.spot, words: "{place_of(miss.spot)}, {complaint}. {advice}" }
}

fn place_of(spot: Point) -> Str {
  place_name(third(spot.x - heart_of_wing.x), third(spot.y - heart_of_wing.y))
}

// Which third of the picture an offset from its center is in: -1, 0 or 1.
fn third(offset: F64) -> Int {
  if offset < -12.0 { -1 } else if offset > 12.0 { 1 } else { 0 }
}

table place_name(column: Int, row: Int) -> Str {
  -1 | -1 => "At the upper left"
  0  | -1 => "At the top"
  1  | -1 => "At the upper right"
  -1 | 0  => "On the left"
  1  | 0  => "On the right"
  -1 | 1  => "At the lower left"
  0  | 1  => "Low down"
  1  | 1  => "At the lower right"
  _  | _  => "In the middle"
}
