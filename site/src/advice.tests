// A newcomer who follows the line of advice, or README.md. rules/coaching.tests checks the advice.
import test_tabs { BrowserTab, css }
import ./rules/game { Game }
import ./steps { click_all, on_table, open_game }

with test_tabs

fn nymph(number: Int) -> Text { css(".clutch li:nth-child({number}) button") }

// Takes the step that the advice names, as a newcomer would.
fn follow(tab: BrowserTab, advice: Str) {
  if advice.starts_with("Nymph") {
    tab.click(nymph(advice[6..7].to_int() else panic("it names no nymph")))
    for _ in 0..2 { tab.click("Feed blue algae, for azure") }
    for _ in 0..3 { tab.click("Feed pollen, for gold") }
    tab.click("Let it emerge")
  } else if advice.starts_with("No nymph") {
    tab.click(nymph(most_promising(tab)))
    tab.click("Let it emerge")
  } else if advice.contains("Show the collector") {
    tab.click(css(".onward button", text: "Show the collector"))
  } else {
    tab.click("Light table")
    if advice.contains("Breed from Selene") { tab.click("Choose Selene") }
    tab.click("Pair these two")
  }
}

// The number of the swimming nymph that has the most marks.
fn most_promising(tab: BrowserTab) -> Int {
  swimming =
    tab.texts(css(".clutch .title b")).filter_map(name => name.strip_prefix("Nymph ")?.to_int())
  swimming.max_by(number => {
    pips = ".clutch li:nth-child({number}) .pips"
    (tab.count(css("{pips} .shown, {pips} .carried")), tab.count(css("{pips} .shown")))
  }) else panic("they've all emerged")
}

test "a newcomer who does what the page says wins the first emblem" {
  set_time_limit(120s)
  tab = open_game(Game())
  for _ in 0..25 { follow(tab, tab.texts(css(".advice")).first() else break) }
  tab.click("Meet the next collector")
  expect tab.is_visible("Request 2 of 8")
}

test "a newcomer who starts with Marigold and Ember is led back to the moon, and wins" {
  set_time_limit(120s)
  tab = open_game(Game())
  tab.click("Choose Ember")
  tab.click("Pair these two")
  expect tab.texts(css(".advice")) == [
    "The recipe needs moon in front, which is lacking in this clutch. Breed from Selene, who has it.",
  ]

  for _ in 0..40 { follow(tab, tab.texts(css(".advice")).first() else break) }
  expect tab.is_visible("Meet the next collector")
}

// These are README.md's steps. It suggests the best two nymphs, and says that any two will do.
test "the example in README.md wins the first emblem" {
  set_time_limit(180s)
  picks_the_best = each(true, false)
  tab = open_game(Game())
  tab.click("Pair these two")
  for number in [1, 2] {
    click_all(tab, [
      nymph(if picks_the_best { most_promising(tab) } else { number }),
      "Let it emerge",
    ])
  }

  tab.click("Light table")
  expect on_table(tab).sorted() == ["Opal", "Wren"]
  tab.click("Pair these two")
  while not tab.has_text(css(".advice"), "has all six traits! Feed it") {
    click_all(tab, ["Light table", "Pair these two"])
  }

  follow(tab, tab.texts(css(".advice"))[0])
  tab.click("Show Saffron to the collector")
  expect tab.has_text(css("dialog"), "That's my moon!")
  tab.click("Meet the next collector")
  expect tab.is_visible("Request 2 of 8") and on_table(tab).has("Marina")
}
