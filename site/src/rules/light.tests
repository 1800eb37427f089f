test "blue glass over amber glass leaves green" {
  amber = Light { red: 255, green: 190, blue: 20 }
  blue = Light { red: 40, green: 170, blue: 235 }
  expect lamp.through(amber).through(blue) == Light { red: 40, green: 127, blue: 18 }
}

test "it doesn't matter which of two panes is on top" (a: Light, b: Light) {
  expect lamp.through(a).through(b) == lamp.through(b).through(a)
}

expect lamp.distance(Light { red: 250, green: 200, blue: 230 }) == 55
expect Light { red: 1, green: 2, blue: 3 }.css() == "rgb(1 2 3)"
