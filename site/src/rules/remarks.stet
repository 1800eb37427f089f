// Which misses a collector points at, and what they blame. Like the verdict, it comes from the
// pictures alone. wording.stet makes the sentences.
import ./color_names { is_bare, ivory, name_of }
import ./judge { Verdict }
import ./picture { Picture, spots }
import ./shape { Point }
import ./unmixing { Advice, advise }

const most_remarks = 3

// A fault that's this many times smaller than the largest isn't worth a remark.
const negligible = 15

// A color that's `unexplained` can't be put down to anything until the angle is right.
pub type Fault = out_of_line | misshapen | unexplained | off_color(Advice)

// The collector points at `spot`, names the colors that are seen and wanted there, and says why.
pub data Remark { spot: Point, fault: Fault, seen: Text, wanted: Text }

// Nobody is asked for both more and less of one pigment.
spec fn is_consistent(said: [Remark]) -> Bool {
  every one in said {
    every other in said {
      if one.fault is :off_color(first) and other.fault is :off_color(second) {
        every pigment in first.more { not second.less.has(pigment) }
      }
    }
  }
}

// Ivory is their word for bare glass, which no meal stains or clears, so no pigment is blamed.
spec fn leaves_ivory_alone(said: [Remark]) -> Bool {
  every remark in said {
    if remark.fault is :off_color(_) { (remark.seen == "ivory") == (remark.wanted == "ivory") }
  }
}

// Both pictures have glass at this spot, and just one of them has it bare. This checks
// `sets_bare_against_stained`, so it's written out apart from that.
spec fn is_bare_in_one(shown: Picture, emblem: Picture, i: Size) -> Bool {
  i < spots.size
    and shown.is_glazed[i]
    and emblem.is_glazed[i]
    and is_bare(shown.lights[i]) != is_bare(emblem.lights[i])
}

// A collector who names a pigment blames nothing else in that visit.
spec fn keeps_pigments_apart(said: [Remark]) -> Bool {
  (every remark in said { remark.fault is :off_color(_) })
    or (every remark in said { remark.fault is not :off_color(_) })
}

pub fn remarks(shown: Picture, emblem: Picture, verdict: Verdict) -> List<Remark> {
  claim is_consistent(result) and leaves_ivory_alone(result) and keeps_pigments_apart(result)

  // Nobody is sent off to change the meals while there's a dot that no meal can mend.
  claim if (any i in verdict.misses { is_bare_in_one(shown, emblem, i) }) {
    every remark in result { remark.fault is not :off_color(_) }
  }

  noticed = largest_faults(verdict.misses.map(i => describe(shown, emblem, i)))
  settle_blame(noticed, shown, emblem, verdict.misses)
}

// Taken alone, any wrong color looks like a matter of pigments. But a wrong shape or angle puts
// good glass in the wrong place, and no meal can mend that. So the blame goes by the first of four
// steps that applies.
fn settle_blame(
  noticed: [Remark],
  shown: Picture,
  emblem: Picture,
  misses: [Size],
) -> List<Remark> {
  claim is_consistent(result) and leaves_ivory_alone(result) and keeps_pigments_apart(result)

  // Sound advice on pigments gives way to one remark on the shape, if a dot has bare glass.
  spec is_sound = is_consistent(noticed) and leaves_ivory_alone(noticed)
  spec gives_way = is_sound
    and (every remark in noticed { remark.fault is :off_color(_) })
    and (any i in misses { is_bare_in_one(shown, emblem, i) })
  claim if gives_way { result.size == 1 and result[0].fault == :misshapen }

  // Otherwise no remark is dropped or moved, and only its blame on pigments can change.
  claim gives_way or result.size == noticed.size
  claim gives_way
    or (every i, remark in noticed {
      identical(result[i], Remark { ..remark, fault: result[i].fault })
        and (remark.fault is :off_color(_) or result[i].fault == remark.fault)
    })

  // Advice that would mislead gives way to the shape, and sound advice only to a wrong angle.
  claim gives_way
    or (every i, remark in noticed {
      if remark.fault is :off_color(_) { (result[i].fault == :misshapen) == not is_sound }
    })

  claim if is_sound and keeps_pigments_apart(noticed) and not gives_way {
    identical(result, noticed)
  }

  // 1. The shape, if the remarks' own words would mislead. Here bare glass goes by its name.
  if noticed.any(one => one.sets_ivory_against_color() or noticed.any(other => one.undoes(other))) {
    return in_place_of_pigments(noticed, :misshapen)
  }

  // 2. The angle, if a remark already blames that and not a color.
  if noticed.any(it => it.fault is not :off_color(_)) {
    return in_place_of_pigments(noticed, :unexplained)
  }

  // 3. The shape, if any dot has bare glass, even one that got no remark. Here it goes by its
  // color, and its name only chooses which of those dots to point at.
  bare_dots = misses
    .filter(i => sets_bare_against_stained(shown, emblem, i))
    .map(i => describe(shown, emblem, i))
  if not bare_dots.is_empty() { return [Remark { ..clearest(bare_dots), fault: :misshapen }] }

  // 4. The pigments.
  noticed
}

fn in_place_of_pigments(noticed: [Remark], fault: Fault) -> List<Remark> {
  noticed.map(it => if it.fault is :off_color(_) { Remark { ..it, fault } } else { it })
}

// Whether this asks for more of a pigment that the other asks for less of.
fn Remark.undoes(self, other: Remark) -> Bool {
  @fault is :off_color(ours)
    and other.fault is :off_color(theirs)
    and ours.more.any(it => theirs.less.has(it))
}

// Bare glass by its name, which is what the player hears.
fn Remark.sets_ivory_against_color(self) -> Bool {
  @fault is :off_color(_) and (@seen == ivory) != (@wanted == ivory)
}

// Bare glass by its color, which is what it really is. The two can differ where wings lean apart.
fn sets_bare_against_stained(shown: Picture, emblem: Picture, i: Size) -> Bool {
  shown.is_glazed[i]
    and emblem.is_glazed[i]
    and is_bare(shown.lights[i]) != is_bare(emblem.lights[i])
}

// "I see orange where I want red" explains nothing, so a dot that's called ivory is preferred.
fn clearest(bare_dots: [Remark]) -> Remark {
  called_ivory = bare_dots.filter(it => it.sets_ivory_against_color())
  typical(if called_ivory.is_empty() { bare_dots } else { called_ivory })
}

// Wings that rest at the wrong angle spoil everything else, so that comes first. The other faults
// come in order of size.
fn largest_faults(misses: [Remark]) -> List<Remark> {
  var by_fault = Map<Fault, List<Remark>>()
  for miss in misses { by_fault.get_or_insert(miss.fault, []).push(miss) }

  largest = by_fault.values().map(group => group.size).max() else return []
  var groups = by_fault.values().filter(group => negligible * group.size >= largest)
  groups.sort_by(group => (group[0].fault != :out_of_line, -group.size))
  groups.truncate(most_remarks)
  groups.map(group => typical(group))
}

fn describe(shown: Picture, emblem: Picture, i: Size) -> Remark {
  (seen, wanted) = (shown.lights[i], emblem.lights[i])
  is_in_line = shown.is_glazed[i] == emblem.is_glazed[i]
  Remark {
    spot: spots[i],
    fault: if is_in_line { :off_color(advise(seen, wanted)) } else { :out_of_line },
    seen: if shown.is_glazed[i] { name_of(seen) } else { "empty air" },
    wanted: if emblem.is_glazed[i] { name_of(wanted) } else { "empty air" },
  }
}

// Of the misses that have the group's commonest colors, this finds the one that's most surrounded.
fn typical(group: [Remark]) -> Remark {
  var by_colors = Map<(Text, Text), List<Remark>>()
  for miss in group {
    by_colors.get_or_insert((miss.seen, miss.wanted), []).push(miss)
  }

  alike = by_colors.values().max_by(misses => misses.size) else panic("a group is never empty")
  alike.max_by(miss => alike.count(other => other.spot.distance(miss.spot) < 10.0))
    else panic("a group is never empty")
}
