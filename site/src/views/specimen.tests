import test_tabs { BrowserTab, role, wait }
import ../rules/game { Game }
import ../steps { open_game }

with test_tabs

fn shows(tab: BrowserTab, name: Str, pose: Str) -> Bool {
  tab.is_visible(role(:img, "{name}, with wings {pose}"))
}

test "the page opens with one damselfly spread, while the other folds its wings" {
  tab = open_game(Game())
  expect shows(tab, "Selene", "spread") and shows(tab, "Marigold", "spread")
  wait(4s)
  expect shows(tab, "Selene", "spread") and shows(tab, "Marigold", "folded")
}

test "a fold can be turned back halfway" {
  tab = open_game(Game())
  tab.click("Fold Selene's wings")
  wait(1s)
  expect shows(tab, "Selene", "partly folded")
  tab.click("Spread Selene's wings")
  wait(1500ms)
  expect shows(tab, "Selene", "spread")
}

test "the slider takes over from a fold that's under way, and holds the wings" {
  tab = open_game(Game())
  wait(1500ms)
  tab.type("How far Marigold's wings are folded", "70")
  wait(3s)
  expect tab.value("How far Marigold's wings are folded") == "70"
  tab.click("Fold Marigold's wings")
  wait(1s)
  expect shows(tab, "Marigold", "folded")
}

test "wings fold at once for someone who asks for less motion" {
  tab = open_game(Game())
  tab.set_reduced_motion(true)
  tab.click("Fold Selene's wings")
  wait(50ms)
  expect shows(tab, "Selene", "folded")
}
