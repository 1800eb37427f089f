// What a collector says about the spots that miss. Like the verdict, it comes from pictures alone.
import ./color_names { name_of }
import ./cut { heart_of_wing }
import ./judge { Verdict }
import ./picture { Picture, spots }
import ./shape { Point }
import ./unmixing { Advice, advise }

const most_remarks = 3

// A fault that's this many times smaller than the largest isn't worth a remark.
const negligible = 15

pub type Fault = out_of_line | off_color(Advice)

// The collector points at `spot`, names the colors that are seen and wanted there, and says why.
pub data Remark { spot: Point, fault: Fault, seen: Text, wanted: Text }

// Wings that rest at the wrong angle spoil everything else, so that comes first. The other faults
// come in order of size.
pub fn remarks(shown: Picture, emblem: Picture, verdict: Verdict) -> List<Remark> {
  // Nobody is asked for both more and less of one pigment.
  claim every one in result {
    every other in result {
      if one.fault is :off_color(first) and other.fault is :off_color(second) {
        every pigment in first.more { not second.less.has(pigment) }
      }
    }
  }

  // A collector who names a pigment blames nothing else in that visit.
  claim if (any remark in result { remark.fault is :off_color(_) }) {
    every remark in result { remark.fault is :off_color(_) }
  }

  // No meal stains bare glass or clears stained glass, so no pigment is blamed for either.
  claim every remark in result {
    if remark.fault is :off_color(_) { (remark.seen == "ivory") == (remark.wanted == "ivory") }
  }

  var by_fault = Map<Fault, List<Remark>>()
  for i in verdict.misses {
    miss = describe(shown, emblem, i)
    by_fault.get_or_insert(miss.fault, []).push(miss)
  }

  largest = by_fault.values().map(group => group.size).max() else return []
  var groups = by_fault.values().filter(group => negligible * group.size >= largest)
  groups.sort_by(group => (group[0].fault != :out_of_line, -group.size))
  groups.truncate(most_remarks)
  groups.map(group => typical(group))
}

fn describe(shown: Picture, emblem: Picture, i: Size) -> Remark {
  (seen, wanted) = (shown.lights[i], emblem.lights[i])
  is_in_line = shown.is_glazed[i] == emblem.is_glazed[i]
  Remark {
    spot: spots[i],
    fault: if is_in_line { :off_color(advise(seen, wanted)) } else { :out_of_line },
    seen: if shown.is_glazed[i] { name_of(seen) } else { "empty air" },
    wanted: if emblem.is_glazed[i] { name_of(wanted) } else { "empty air" },
  }
}

// Of the misses that have the group's commonest colors, this finds the one that's most surrounded.
fn typical(group: [Remark]) -> Remark {
  var by_colors = Map<(Text, Text), List<Remark>>()
  for miss in group {
    by_colors.get_or_insert((miss.seen, miss.wanted), []).push(miss)
  }

  alike = by_colors.values().max_by(misses => misses.size) else panic("a group is never empty")
  alike.max_by(miss => alike.count(other => other.spot.distance(miss.spot) < 10.0))
    else panic("a group is never empty")
}

pub fn Remark.words(self) -> Text {
  complaint = if @seen == @wanted {
    "the {@wanted} is the wrong shade"
  } else {
    "I see {@seen} where I want {@wanted}"
  }

  advice = match @fault {
    :out_of_line => "The wings rest at the wrong angle."
    :off_color(change) => "It needs {change.in_words()}."
  }

  "{place_of(@spot)}, {complaint}. {advice}"
}

fn place_of(spot: Point) -> Str {
  place_name(third(spot.x - heart_of_wing.x), third(spot.y - heart_of_wing.y))
}

// Which third of the picture an offset from its center is in: -1, 0 or 1.
fn third(offset: F64) -> Int {
  if offset < -12.0 { -1 } else if offset > 12.0 { 1 } else { 0 }
}

table place_name(column: Int, row: Int) -> Str {
  -1 | -1 => "At the upper left"
  0  | -1 => "At the top"
  1  | -1 => "At the upper right"
  -1 | 0  => "On the left"
  1  | 0  => "On the right"
  -1 | 1  => "At the lower left"
  0  | 1  => "Low down"
  1  | 1  => "At the lower right"
  _  | _  => "In the middle"
}
