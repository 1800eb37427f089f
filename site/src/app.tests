// The whole page at once. A test of one room or topic goes in that one's file.
import test_tabs
import ./rules/samples { aiming, game_with_one_emblem, game_with_own_window, sunburst }
import ./steps { at_board, open_game }

with test_tabs

test "random clicks break nothing" {
  set_time_limit(180s)
  open_game(game_with_one_emblem()).run_random_steps(60)
}

test "random clicks break nothing at the drawing board, with a window and an aim" {
  set_time_limit(180s)
  at_board(aiming(game_with_own_window(), "Sunburst", sunburst())).run_random_steps(60)
}
