test "a place is named by the third of the picture that it's in" {
  names = [-20.0, 0.0, 20.0].map(
    y => [-20.0, 0.0, 20.0].map(x => place_of(Point { x, y: y - 89.0 })).join(", ")
  )
  expect names == [
    "At the upper left, At the top, At the upper right",
    "On the left, In the middle, On the right",
    "At the lower left, Low down, At the lower right",
  ]
}
