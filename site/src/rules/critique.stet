// All that a collector makes of one damselfly.
import ./collectors { Commission }
import ./damselfly { Damselfly }
import ./judge { Verdict, judge }
import ./picture { fold }
import ./remarks { Remark, remarks }

pub data Critique { verdict: Verdict, remarks: List<Remark> }

pub fn critique(fly: Damselfly, request: Commission) -> Critique {
  (shown, emblem) = (fold(fly.wings()), request.emblem.picture())
  verdict = judge(shown, emblem)
  Critique { remarks: remarks(shown, emblem, verdict), verdict }
}
