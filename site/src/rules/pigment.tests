test "a meal visibly deepens its own pigment, and leaves the others" (diet: Diet, meal: Pigment) {
  fed = diet.plus(meal) else return
  for pigment in Pigment.all {
    change = fed.stain(pigment).distance(diet.stain(pigment))
    expect if pigment == meal { change >= 10 } else { change == 0 }
  }
}

test "a stain has 3 doses, one more for each step of thickness, and 2 for each meal" {
  expect Diet {}.stain(:rose, thickness: 0) == Pigment.rose.glass(3)
  expect Diet { azure: 1, gold: 4 }.stain(:azure, thickness: 2) == Pigment.azure.glass(7)
  expect Diet { azure: 1, gold: 4 }.stain(:gold, thickness: 1) == Pigment.gold.glass(12)
}

expect Diet {}.stain(:gold) == Light { red: 255, green: 239, blue: 141 }
expect Diet { azure: 2, gold: 2 }.plus(:rose) == Diet { azure: 2, rose: 1, gold: 2 }
expect Diet { azure: 3, gold: 2 }.plus(:rose) is none
expect Diet {}.in_words() == "nothing" and Diet { rose: 4 }.in_words() == "4 rose"
expect Diet { azure: 1, rose: 2, gold: 2 }.in_words() == "1 azure, 2 rose and 2 gold"
