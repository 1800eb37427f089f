// Playing without a pointer.
import test_tabs
import ./rules/game { Game }
import ./rules/pigment { Diet }
import ./steps { open_game, saved_game, tab_to }

with test_tabs

test "a design can be sketched, kept, aimed at, lit and discarded by keyboard alone" {
  set_time_limit(180s)
  tab = open_game(Game())
  tab_to(tab, "Sketch this: Marigold")
  tab_to(tab, "Front pattern: orb", key: "right")
  expect tab.is_checked("Front pattern: moon") and tab.is_focused("Front pattern: moon")
  tab.press("left")
  tab_to(tab, "One less gold meal", key: "space")
  tab_to(tab, "Title", key: "m")
  tab.press("enter")
  tab_to(tab, "Aim at m")
  tab_to(tab, "Drawing board", key: "home")
  tab_to(tab, "Hold up to your design: Marigold")
  tab_to(tab, "Carry on")
  [design] = saved_game(tab).portfolio.designs else panic("there isn't just one design")
  expect design.window == 1 and design.sketch.diet == Diet { azure: 2, gold: 2 }
  tab_to(tab, "Light table", key: "end")
  tab_to(tab, "Discard m")
  tab_to(tab, "Discard it")
  expect saved_game(tab).portfolio.designs == []
}
