// Narrow screens, and short ones.
import test_tabs { css, wait }
import ./rules/pigment { Diet }
import ./rules/samples { aiming, game_with_one_emblem, game_with_pale_winner, the_moon }
import ./rules/sketch { sketch_of }
import ./steps { click_all, open_game, open_on_phone }

with test_tabs

test "every room fits a phone" {
  tab = open_game(game_with_one_emblem())
  tab.resize(360, 740)
  tab.click("Show the recipe")
  for room in ["Light table", "Pond", "Gallery", "Drawing board"] {
    tab.click(room)
    expect not tab.overflows_horizontally(css("html"))
  }
}

test "the longest titles fit a phone, in every room and dialog" {
  set_time_limit(180s)
  (first, second) = ("W".repeat(40), "M".repeat(40))
  var game = aiming(game_with_one_emblem(), first, the_moon())
  expect game.hold_up(5)
  game = aiming(game, second, sketch_of(game.book[5].genome, Diet { azure: 2, gold: 2 }))
  tab = open_game(game)
  tab.resize(360, 740)
  for control in [
    "Pond", "Gallery", "Drawing board", "Copy to the board: {first}", "Keep as a design",
    "Discard {first}", "Cancel", "Light table", "Hold up to your design: Marina", "Keep breeding",
    "Hold up to your design: Saffron",
  ] {
    tab.click(control)
    expect not tab.overflows_horizontally(css("html"))
    if tab.count(css("dialog")) > 0 { expect not tab.overflows_horizontally(css("dialog")) }
  }

  expect tab.is_visible("Your design is lit")
}

// A dialog that's taller than the screen opens at its top, wherever its focus starts.
test "every dialog opens at its top on a short screen, and one key closes it" {
  set_time_limit(120s)
  controls: List<Str> = each(
    ["Choose Ember", "Show Ember to the collector"],
    ["Choose Ember", "Hold up to your design: Ember"],
    ["Show Saffron to the collector"],
    ["Hold up to your design: Saffron"],
    ["Gallery", "Start over"],
    ["Drawing board", "Discard My moon"],
    ["Field guide"],
  )

  tab = open_on_phone(aiming(game_with_pale_winner(), "My moon", the_moon()), 320, 240)
  tab.set_reduced_motion(true)
  click_all(tab, controls)
  wait(1s)
  expect tab.bounding_boxes(css("dialog > *"))[0].y >= tab.bounding_box(css("dialog")).y
  tab.press("enter")
  expect tab.count(css("dialog")) == 0
}
