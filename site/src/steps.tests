// Steps and questions that the page tests share.
import json
import test_tabs { BrowserTab, css, open_blank_tab }
import ./rules/game { Game }

pub fn open_game(game: Game) -> BrowserTab { open_save(json.encode(game)) }

// A touch screen gets larger controls than a mouse does.
pub fn open_on_phone(game: Game, width: Int, height: Int) -> BrowserTab {
  tab = open_save(json.encode(game), has_touch_screen: true)
  tab.resize(width, height)
  tab
}

pub fn open_save(text: Str, has_touch_screen: Bool = false) -> BrowserTab {
  tab = open_blank_tab()
  if has_touch_screen { tab.add_touch_screen() }

  // A test has to paint every frame that it waits through.
  tab.set_frame_rate(5)

  // Only an open page can store in `:unsent`.
  tab.visit("/")
  tab.store(:unsent, "game", text, is_heard: false)
  tab.reload()
  tab
}

pub fn saved_game(tab: BrowserTab) -> Game {
  json.decode<Game>(tab.stored(:unsent, "game") else panic("nothing is saved"))
}

// Another tab saves this game, and this tab doesn't hear of it, as when it's frozen.
pub fn miss(tab: BrowserTab, game: Game) {
  tab.store(:unsent, "game", json.encode(game), is_heard: false)
}

pub fn click_all(tab: BrowserTab, controls: [Str]) {
  for control in controls { tab.click(control) }
}

pub fn on_table(tab: BrowserTab) -> List<Text> { tab.texts(css(".label h2")) }

// What a screen reader says for each of the six genes in a card.
pub fn genes_in(tab: BrowserTab, card: Str) -> List<Text> {
  [2, 3, 4, 6, 7, 8].map(child => tab.name_of(css("{card} .gene:nth-child({child})")))
}

pub fn at_board(game: Game) -> BrowserTab {
  tab = open_game(game)
  tab.click("Drawing board")
  tab
}

pub fn meals_on_board(tab: BrowserTab) -> List<Text> { tab.texts(css(".helping small")) }

// This starts from the sketch that a new board has.
pub fn sketch_sunburst(tab: BrowserTab) {
  click_all(tab, ["Front pattern: orb", "First front tint: rose", "First back tint: rose"])
  for _ in 0..3 { tab.click("One more rose meal") }
  for _ in 0..2 { tab.click("One more gold meal") }
}

pub fn keep_as(tab: BrowserTab, title: Str) {
  tab.type("Title", title)
  tab.click("Keep as a design")
}

pub fn titles(tab: BrowserTab) -> List<Text> { tab.texts(css(".designs h3")) }

pub fn refusals(tab: BrowserTab) -> List<Text> { tab.texts(css("form .alert")) }

pub fn own_windows(tab: BrowserTab) -> List<Text> { tab.texts(css(".own h3, .own small")) }

pub fn aim_of(tab: BrowserTab) -> Text? { tab.texts(css(".aim h2")).first() }

// Presses Tab until a control has the focus, and then presses a key on it.
pub fn tab_to(tab: BrowserTab, control: Str, key: Str = "enter") {
  for _ in 0..60 {
    if tab.is_focused(control) { return tab.press(key) }
    tab.press("tab")
  }

  panic("the keyboard can't reach {control}")
}
