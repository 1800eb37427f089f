const square = start_at(0.0, 0.0).line_to(4.0, 0.0).line_to(4.0, 4.0).line_to(0.0, 4.0)

expect square.contains(point(1.0, 3.0)) and not square.contains(point(5.0, 3.0))
expect not Outline { corners: [] }.contains(point(0.0, 0.0))

test "a quarter turn takes up to right" {
  expect point(0.0, -2.0).turned(90.0).distance(point(2.0, 0.0)) < 0.001
}

test "trimming cuts along the line where the height is zero" {
  left = square.trimmed(corner => corner.x - 1.0)
  expect left.corners == [point(0.0, 0.0), point(1.0, 0.0), point(1.0, 4.0), point(0.0, 4.0)]
}

test "an outline inside another is a hole" {
  ring = Shape { outlines: [circle(10.0), circle(5.0)] }
  expect [0.0, 7.0, 11.0].map(x => ring.contains(point(x, 0.5))) == [false, true, false]
}
