// A second tap on one spot never accepts the question that the first tap opened.
import test_tabs { BrowserTab, css, wait }
import ../rules/campaign { play }
import ../rules/game { Game }
import ../rules/samples { game_with_moon_nymph, sunburst, the_moon }
import ../steps { at_board, click_all, open_on_phone, saved_game }

with test_tabs

table Question | room: Str       | opener: Str        | accept: Str       | has_designs: Bool {
  start_over   | "Gallery"       | "Start over"       | "Let them all go" | false
  with_designs | "Gallery"       | "Start over"       | "Let them all go" | true
  discard      | "Drawing board" | "Discard Sunburst" | "Discard it"      | true
  pair         | "Light table"   | "Pair these two"   | "Pair anyway"     | false
}

const screens = [(280, 500), (390, 640), (568, 320), (820, 600), (1280, 500)]

fn game_with_much_to_lose(has_designs: Bool) -> Game {
  var game = game_with_moon_nymph()
  expect game.feed(0, :gold)

  // The second design gives the page room to scroll below the first.
  if has_designs {
    game.keep("Sunburst", sunburst())
    game.keep("My moon", the_moon())
  }

  game
}

// The first tap is on a point of a control, and the second on whatever has come to that spot.
fn tap_twice(tab: BrowserTab, control: Str, x: F64, y: F64, pause: Duration) {
  tab.finger_down(control, x, y)
  box = tab.bounding_box(control)
  tab.finger_up()
  wait(pause)
  question = tab.bounding_box(css("dialog"))
  tab.finger_down(css("dialog"), box.x + x - question.x, box.y + y - question.y)
  tab.finger_up()
}

fn middle_of(tab: BrowserTab, control: Str) -> F64 {
  box = tab.bounding_box(control)
  box.y + box.height / 2.0
}

// The worst place to be scrolled to is where the two buttons are level, or as near as they'll go.
fn scroll_level(tab: BrowserTab, question: Question) {
  tab.tap(question.opener)
  wait(1s)
  level = middle_of(tab, question.accept)
  tab.press("escape")
  tab.hover(question.opener)
  tab.scroll_by(question.opener, 0.0, middle_of(tab, question.opener) - level)
  wait(1s)
}

fn center_of(tab: BrowserTab, control: Str) -> F64 {
  box = tab.bounding_box(control)
  box.x + box.width / 2.0
}

test "the accepting button is on the side of Cancel that's away from the press" {
  var game = Game()
  game.keep("My moon", the_moon())
  tab = at_board(game)
  tab.resize(1280, 900)
  expect center_of(tab, "Discard My moon") < 640.0
  tab.click("Discard My moon")
  expect tab.is_visible("“My moon” will be gone for good.")
  expect center_of(tab, "Discard it") > center_of(tab, "Cancel")

  click_all(tab, ["Cancel", "Gallery"])
  expect center_of(tab, "Start over") > 640.0
  tab.click("Start over")
  expect center_of(tab, "Let them all go") < center_of(tab, "Cancel")
}

test "two taps on one spot lose nothing, at any question, size of screen or scroll position" {
  set_time_limit(300s)
  question = Question.all[each(0..Question.all.size)]
  game = game_with_much_to_lose(question.has_designs)
  tab = open_on_phone(game, 390, 844)
  tab.set_reduced_motion(true)
  tab.click(question.room)
  for (width, height) in screens {
    tab.resize(width, height)
    scroll_level(tab, question)
    button = tab.bounding_box(question.opener)
    for share in [0.05, 0.45, 0.55, 0.95] {
      tap_twice(tab, question.opener, share * button.width, button.height / 2.0, 700ms)
      expect saved_game(tab) == game
      if tab.count(css("dialog")) > 0 { tab.press("escape") }
      wait(1s)
    }
  }

  tab.tap(question.opener)
  tab.tap(question.accept)
  expect saved_game(tab) != game
}

test "two slow taps on Start over leave ten windows lit, on a phone" {
  set_time_limit(180s)
  var game = Game()
  _ = play(edit game, 10)
  tab = open_on_phone(game, 390, 844)
  for pause in [700ms, 3s] {
    for (x, y) in [(6.0, 3.0), (40.0, 14.0), (74.0, 24.0)] {
      tab.click("Gallery")
      tap_twice(tab, "Start over", x, y, pause)
      tab.reload()
      expect saved_game(tab) == game
    }
  }

  for control in ["Gallery", "Start over", "Let them all go"] { tab.tap(control) }
  expect saved_game(tab) == Game()
}
