import test_tabs
import ../paint/downloads { expect_download }
import ../rules/game { Game }
import ../steps { open_game }

with test_tabs

test "a picture that's saved from the light table has that damselfly, spread and fully folded" {
  set_time_limit(120s)
  expect_download(open_game(Game()), Game().book[1])
}
