// What a collector says about the spots that miss. Like the verdict, it comes from pictures alone.
import ./color_names { bare_glass, is_bare, name_of }
import ./judge { Verdict }
import ./picture { Picture, spots }
import ./shape { Point }
import ./unmixing { Advice, advise }

const most_remarks = 3

// A fault that's this many times smaller than the largest isn't worth a remark.
const negligible = 15

// A color that's `unexplained` can't be put down to anything until the angle is right.
pub type Fault = out_of_line | misshapen | unexplained | off_color(Advice)

// The collector points at `spot`, names the colors that are seen and wanted there, and says why.
pub data Remark { spot: Point, fault: Fault, seen: Text, wanted: Text }

// Nobody is asked for both more and less of one pigment.
spec fn is_consistent(said: [Remark]) -> Bool {
  every one in said {
    every other in said {
      if one.fault is :off_color(first) and other.fault is :off_color(second) {
        every pigment in first.more { not second.less.has(pigment) }
      }
    }
  }
}

// No meal stains bare glass or clears stained glass, so no pigment is blamed for either.
spec fn leaves_bare_glass_alone(said: [Remark]) -> Bool {
  every remark in said {
    if remark.fault is :off_color(_) { (remark.seen == "ivory") == (remark.wanted == "ivory") }
  }
}

// Both pictures have glass at this spot, and just one of them has it bare.
spec fn is_bare_in_one(shown: Picture, emblem: Picture, i: Size) -> Bool {
  i < spots.size
    and shown.is_glazed[i]
    and emblem.is_glazed[i]
    and is_bare(shown.lights[i]) != is_bare(emblem.lights[i])
}

// A collector who names a pigment blames nothing else in that visit.
spec fn keeps_pigments_apart(said: [Remark]) -> Bool {
  (every remark in said { remark.fault is :off_color(_) })
    or (every remark in said { remark.fault is not :off_color(_) })
}

pub fn remarks(shown: Picture, emblem: Picture, verdict: Verdict) -> List<Remark> {
  claim is_consistent(result) and leaves_bare_glass_alone(result) and keeps_pigments_apart(result)

  // Nobody is sent off to change the meals while there's a dot that no meal can mend.
  claim if (any i in verdict.misses { is_bare_in_one(shown, emblem, i) }) {
    every remark in result { remark.fault is not :off_color(_) }
  }

  said = weigh_together(largest_faults(verdict.misses.map(i => describe(shown, emblem, i))))
  if said.all(it => it.fault is not :off_color(_)) { return said }

  // Bare glass can be outnumbered by other misses that seem to need the same pigment.
  bare = verdict.misses
    .filter(i => shown.is_glazed[i] and emblem.is_glazed[i])
    .filter(i => is_bare(shown.lights[i]) != is_bare(emblem.lights[i]))
    .map(i => describe(shown, emblem, i))
  if bare.is_empty() { return said }

  // Bare glass may go by another name where the wings lean apart, and "ivory" says it best.
  plain = bare.filter(it => it.sets_bare_against_stained())
  [Remark { ..typical(if plain.is_empty() { bare } else { plain }), fault: :misshapen }]
}

// Wings that rest at the wrong angle spoil everything else, so that comes first. The other faults
// come in order of size.
fn largest_faults(misses: [Remark]) -> List<Remark> {
  var by_fault = Map<Fault, List<Remark>>()
  for miss in misses { by_fault.get_or_insert(miss.fault, []).push(miss) }

  largest = by_fault.values().map(group => group.size).max() else return []
  var groups = by_fault.values().filter(group => negligible * group.size >= largest)
  groups.sort_by(group => (group[0].fault != :out_of_line, -group.size))
  groups.truncate(most_remarks)
  groups.map(group => typical(group))
}

// Taken alone, any wrong color looks like a matter of pigments. But a wrong shape or angle puts
// good glass in the wrong place, and no meal can mend that.
fn weigh_together(noticed: [Remark]) -> List<Remark> {
  claim is_consistent(result) and leaves_bare_glass_alone(result) and keeps_pigments_apart(result)

  // No remark is dropped or moved, and only its blame on pigments can change.
  claim result.size == noticed.size
  claim every i, remark in noticed {
    identical(result[i], Remark { ..remark, fault: result[i].fault })
      and (remark.fault is :off_color(_) or result[i].fault == remark.fault)
  }

  // Advice that would mislead gives way to the shape, and sound advice only to a wrong angle.
  spec is_sound = is_consistent(noticed) and leaves_bare_glass_alone(noticed)
  claim every i, remark in noticed {
    if remark.fault is :off_color(_) { (result[i].fault == :misshapen) == not is_sound }
  }

  claim if is_sound and keeps_pigments_apart(noticed) { identical(result, noticed) }

  instead: Fault = if is_shape_wrong(noticed) {
    :misshapen
  } else if noticed.any(it => it.fault is not :off_color(_)) {
    :unexplained
  } else {
    return noticed
  }

  noticed.map(it => if it.fault is :off_color(_) { Remark { ..it, fault: instead } } else { it })
}

// Two pictures can't always tell what caused a miss, so this goes by two signs: a pigment that's
// both lacking and in excess, and bare glass on one side where the other has stained glass.
fn is_shape_wrong(noticed: [Remark]) -> Bool {
  noticed.any(one => one.sets_bare_against_stained() or noticed.any(other => one.undoes(other)))
}

fn Remark.sets_bare_against_stained(self) -> Bool {
  @fault is :off_color(_) and (@seen == bare_glass) != (@wanted == bare_glass)
}

// Whether this asks for more of a pigment that the other asks for less of.
fn Remark.undoes(self, other: Remark) -> Bool {
  @fault is :off_color(ours)
    and other.fault is :off_color(theirs)
    and ours.more.any(it => theirs.less.has(it))
}

fn describe(shown: Picture, emblem: Picture, i: Size) -> Remark {
  (seen, wanted) = (shown.lights[i], emblem.lights[i])
  is_in_line = shown.is_glazed[i] == emblem.is_glazed[i]
  Remark {
    spot: spots[i],
    fault: if is_in_line { :off_color(advise(seen, wanted)) } else { :out_of_line },
    seen: if shown.is_glazed[i] { name_of(seen) } else { "empty air" },
    wanted: if emblem.is_glazed[i] { name_of(wanted) } else { "empty air" },
  }
}

// Of the misses that have the group's commonest colors, this finds the one that's most surrounded.
fn typical(group: [Remark]) -> Remark {
  var by_colors = Map<(Text, Text), List<Remark>>()
  for miss in group {
    by_colors.get_or_insert((miss.seen, miss.wanted), []).push(miss)
  }

  alike = by_colors.values().max_by(misses => misses.size) else panic("a group is never empty")
  alike.max_by(miss => alike.count(other => other.spot.distance(miss.spot) < 10.0))
    else panic("a group is never empty")
}
