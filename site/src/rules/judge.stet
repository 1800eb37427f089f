// How a collector compares a folded picture with an emblem. Nothing here can see a gene or a meal.
import ./light { Light }
import ./picture { Picture, spots }

// How far a color may be from the emblem's, out of 255. It's about what one meal changes.
const tolerance = 26

// A color that's this far off counts as wholly wrong, and one that's nearer gets part marks.
const wholly_wrong = 120

// `misses` has positions in `spots`. `likeness` is a percentage.
pub type Verdict { pub readonly misses: List<Size>, pub readonly likeness: Int }
  claim 0 <= @likeness <= 100
  claim (@likeness == 100) == @misses.is_empty()

pub fn Verdict.is_accepted(self) -> Bool { @misses.is_empty() }

// This spells out README.md's figure, so that a change to `tolerance` alone breaks the proof.
spec fn is_near(a: Light, b: Light) -> Bool {
  (a.red - b.red).abs() <= 26 and (a.green - b.green).abs() <= 26 and (a.blue - b.blue).abs() <= 26
}

pub fn judge(shown: Picture, emblem: Picture) -> Verdict {
  // Every spot that's wrong is pointed out, and no other is.
  claim every i in 0..spots.size {
    result.misses.has(i) == not is_near(shown.lights[i], emblem.lights[i])
  }

  claim every i in result.misses { i < spots.size }

  // A collector takes a picture that's near enough everywhere, and never one that isn't.
  claim result.is_accepted()
    == (every i in 0..spots.size { is_near(shown.lights[i], emblem.lights[i]) })
  claim if shown == emblem { result.is_accepted() }

  var misses = List<Size>()
  for i in 0..spots.size {
    if gap(shown, emblem, i) > tolerance { misses.push(i) }
  }

  likeness = if misses.is_empty() { 100 } else { part_marks(shown, emblem, misses).clamp(0, 99) }
  Verdict { misses, likeness }
}

fn gap(shown: Picture, emblem: Picture, spot: Size) -> Int {
  shown.lights[spot].distance(emblem.lights[spot])
}

// Spots where neither has any wing are left out, or empty air would earn marks.
fn part_marks(shown: Picture, emblem: Picture, misses: [Size]) -> Int {
  var judged = 0
  for i in 0..spots.size {
    if shown.is_glazed[i] or emblem.is_glazed[i] { judged += 1 }
  }

  lost = misses.sum(i => min(gap(shown, emblem, i), wholly_wrong))
  100 - (100 * lost).ceil_div(wholly_wrong * max(judged, 1))
}
