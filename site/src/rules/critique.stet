// All that a collector makes of one damselfly.
import ./collectors { Emblem }
import ./damselfly { Damselfly }
import ./judge { Verdict, judge }
import ./picture { fold }
import ./remarks { Remark, remarks }
import ./wings { grow }

pub data Critique { verdict: Verdict, remarks: List<Remark> }

pub fn critique(fly: Damselfly, wanted: Emblem) -> Critique {
  // This is the verdict that the player sees, and `Game.show` and `Game.hold_up` act on the same
  // one.
  claim result.verdict == judge(fold(grow(fly.genome, fly.diet)), wanted.picture())

  // The words, too, come from the two pictures alone.
  claim identical(
    result.remarks,
    remarks(fold(grow(fly.genome, fly.diet)), wanted.picture(), result.verdict),
  )

  (shown, emblem) = (fold(fly.wings()), wanted.picture())
  verdict = judge(shown, emblem)
  Critique { remarks: remarks(shown, emblem, verdict), verdict }
}
