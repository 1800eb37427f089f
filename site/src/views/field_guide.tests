import test_tabs { css, role }
import ../rules/game { Game }
import ../rules/pigment { Pigment }
import ../steps { open_game }

with test_tabs

test "the field guide lists the patterns by dominance, and what the tints mix to" {
  tab = open_game(Game())
  tab.click("Field guide")
  expect tab.texts(css(".patterns li")).join(" ")
    == "Orb Moon Heart Star Sail Tulip Swift Rays Wash Tide Halo Night"
  expect tab.texts(css(".tints .name")) == ["blue", "violet", "green", "pink", "red", "amber"]
  tab.press("escape")
  expect not tab.is_visible(role(:dialog))
}

// A gene's tooltip needs a mouse, so the guide has to say what its marks mean.
test "the field guide explains a gene card's letters and italics" {
  tab = open_game(Game())
  tab.press_in("Field guide", "enter")
  for pigment in Pigment.all {
    expect tab.has_text(role(:dialog), "{pigment.label.first_bytes(1)} is {pigment.name}")
  }

  expect tab.has_text(role(:dialog), "italics")
}

test "the field guide explains the drawing board" {
  tab = open_game(Game())
  tab.click("Field guide")
  for words in ["drawing board", "up to 24 sketches", "Aim at a design", "Hold an adult up"] {
    expect tab.has_text(role(:dialog), words)
  }
}
