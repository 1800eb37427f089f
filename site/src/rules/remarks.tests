import ./genes { Genome, both }
import ./judge { judge }
import ./pigment { Diet }
import ./samples { on_amber, picture_of }

fn said_about(shown: Picture) -> List<Text> {
  emblem = picture_of(on_amber(:moon))
  remarks(shown, emblem, judge(shown, emblem)).map(remark => remark.words)
}

expect said_about(picture_of(on_amber(:moon))) == []

test "an orb has green in the moon's hollow, and lacks the moon's outer rim" {
  [hollow, rim] = said_about(picture_of(on_amber(:orb))) else panic("there should be two remarks")
  expect hollow == "In the middle, I see green where I want amber. It needs less azure."
  expect rim == "Low down, I see amber where I want green. It needs more azure."
}

test "a hungry nymph is told which pigment it lacks" {
  said = said_about(picture_of(on_amber(:moon), diet: Diet { azure: 2 }))
  expect said.size == 1 and said[0].ends_with("It needs more gold.")
}

test "a wrong lean is the first thing that's mentioned" {
  first = said_about(picture_of(on_amber(:moon, lean: :right)))[0]
  expect first.contains("right, I see") and first.ends_with("The wings rest at the wrong angle.")
}

test "a refusal always comes with remarks, which point at spots that miss" (
  genome: Genome,
  diet: Diet,
) {
  set_time_limit(120s)
  (shown, emblem) = (picture_of(genome, diet: diet), picture_of(on_amber(:moon)))
  verdict = judge(shown, emblem)
  said = remarks(shown, emblem, verdict)
  expect said.is_empty() == verdict.is_accepted()
  expect said.all(remark => verdict.misses.any(i => spots[i] == remark.spot))
}

test "a place is named by the third of the picture that it's in" {
  names = [-20.0, 0.0, 20.0].map(
    y => [-20.0, 0.0, 20.0].map(x => place_of(Point { x, y: y - 89.0 })).join(", ")
  )
  expect names == [
    "At the upper left, At the top, At the upper right",
    "On the left, In the middle, On the right",
    "At the lower left, Low down, At the lower right",
  ]
}
