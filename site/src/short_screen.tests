// A dialog that's taller than the screen opens at its top, wherever its focus starts.
import test_tabs { css, wait }
import ./rules/samples { aiming, game_with_pale_winner, the_moon }
import ./steps { click_all, open_on_phone }

with test_tabs

test "every dialog opens at its top on a short screen, and one key closes it" {
  set_time_limit(120s)
  controls: List<Str> = each(
    ["Choose Ember", "Show Ember to the collector"],
    ["Choose Ember", "Hold up to your design: Ember"],
    ["Show Saffron to the collector"],
    ["Hold up to your design: Saffron"],
    ["Gallery", "Start over"],
    ["Drawing board", "Discard My moon"],
    ["Field guide"],
  )

  tab = open_on_phone(aiming(game_with_pale_winner(), "My moon", the_moon()), 320, 240)
  tab.set_reduced_motion(true)
  click_all(tab, controls)
  wait(1s)
  expect tab.bounding_boxes(css("dialog > *"))[0].y >= tab.bounding_box(css("dialog")).y
  tab.press("enter")
  expect tab.count(css("dialog")) == 0
}
