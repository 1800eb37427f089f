import json
import test_tabs { BrowserTab, css, role, wait }
import ../paint/pixels { expect_portrait, find_canvas }
import ../rules/campaign { play }
import ../rules/collectors { regulars }
import ../rules/critique { critique }
import ../rules/game { Game }
import ../rules/genes { gene }
import ../rules/light { Light }
import ../rules/picture { spots }
import ../rules/sample_saves { forge, without_last_window }
import ../rules/samples {
  feed_for_amber, game_with_moon_nymph, game_with_one_emblem, game_with_pale_winner, on_amber,
  well_fed,
}
import ../rules/shape { point }
import ../steps { miss, on_table, open_game, open_save, saved_game }

with test_tabs

// Whether there's white at a place on the wing, in the picture that's being judged.
fn is_white(tab: BrowserTab, x: F64, y: F64) -> Bool {
  picture = role(:img, "What's shown")
  box = tab.bounding_box(picture)

  // The canvas shows an area of 105.6 by 132, and `color_at` stretches that over the whole box.
  tab.color_at(picture, box.width * (0.5 + x / 105.6), box.height * (0.5 + (y + 68.0) / 132.0)).b
    > 150
}

fn is_dotted(tab: BrowserTab, x: F64, y: F64) -> Bool {
  for step in 0..16 {
    if is_white(tab, x + 0.6 * F64(step % 4), y + 0.6 * F64(step / 4)) { return true }
  }

  false
}

test "each remark has a pin at its spot" {
  tab = open_game(Game())
  tab.click("Show Marigold to the collector")
  for remark in critique(Game().book[1], regulars[0].emblem).remarks {
    for step in 0..12 {
      offset = point(0.0, 3.2).turned(30.0 * F64(step))
      expect is_white(tab, remark.spot.x + offset.x, remark.spot.y + offset.y)
    }
  }
}

test "the collector refuses an orb, says why, and dots just the places that miss" {
  tab = open_game(Game())
  tab.click("Show Marigold to the collector")

  // The two figures differ over about 900 of a wing's 4,900 square units.
  expect tab.texts(css(".likeness")) == ["82% like the emblem"]
  expect tab.texts(css(".visit li")) == [
    "In the middle, I see green where I want amber. The shape is wrong, or out of place.",
    "Low down, I see amber where I want green. The shape is wrong, or out of place.",
  ]

  // The first place is in the moon's hollow, the second is green in both, and the third amber.
  expect [(10.0, -90.0), (-14.0, -86.0), (0.0, -50.0)].map(((x, y)) => is_dotted(tab, x, y))
    == [true, false, false]
  tab.click("Dot the places that miss")
  expect not is_dotted(tab, 10.0, -90.0)
  tab.click("Keep breeding")
  expect tab.is_visible("Request 1 of 8") and not tab.is_visible(role(:dialog))
}

test "a collector who sees a wrong angle says that first, and names no pigment" {
  // A wild damselfly's genes aren't checked, so this gives Selene the moon's, but for one lean.
  var tipped = copy Game().book[0]
  (tipped.genome, tipped.diet) = (on_amber(:moon), well_fed)
  tipped.genome.front.lean = gene(:left, :upright)
  tab = open_save(forge(Game(), json.encode(Game().book[0]), json.encode(tipped)))
  tab.click("Show Selene to the collector")
  expect tab.texts(css(".likeness")) == ["71% like the emblem"]
  expect tab.texts(css(".visit li")) == [
    "At the upper left, I see blue where I want empty air. The wings rest at the wrong angle.",
    "At the upper right, I see orange where I want brown. Get the angle right first.",
    "In the middle, I see amber where I want green. Get the angle right first.",
  ]
}

test "every spot that misses has a dot, and the others are left as they were" {
  set_time_limit(120s)
  tab = open_game(Game())
  tab.click("Show Marigold to the collector")
  canvas = find_canvas(tab, role(:img, "What's shown"), -68.0, 132.0)
  opinion = critique(Game().book[1], regulars[0].emblem)
  var others = List<(Size, Light)>()
  for i, spot in spots {
    if opinion.remarks.any(pin => pin.spot.distance(spot) < 5.5) { continue }
    if opinion.verdict.misses.has(i) {
      expect canvas.color_at(spot) == Light { red: 35, green: 28, blue: 43 }
    } else if i % 7 == 0 {
      others.push((i, canvas.color_at(spot)))
    }
  }

  tab.click("Dot the places that miss")
  for (i, color) in others { expect canvas.color_at(spots[i]) == color }
}

test reaction {
  49 => "“Lovely, but it isn't my emblem.”"
  50 => "“I can see something of it.”"
  79 => "“I can see something of it.”"
  80 => "“Oh, that's close.”"
}

test "a refusal sets this collector's emblem beside the damselfly's own picture" {
  game = game_with_one_emblem()
  tab = open_game(game)
  tab.click("Show Marina to the collector")
  tab.click("Dot the places that miss")
  expect tab.texts(css("figcaption")) == ["The emblem", "Marina"]
  expect_portrait(tab, css("figure:first-child canvas"), regulars[1].emblem.wings())
  expect_portrait(tab, css("figure:last-child canvas"), game.book[6].wings())
}

test "an acceptance shows the damselfly's own picture and the gift's, and not the emblem" {
  tab = open_game(game_with_pale_winner())
  tab.click("Pond")
  tab.click("Show Saffron to the collector")
  book = saved_game(tab).book
  expect_portrait(tab, role(:img, "What's shown"), book[5].wings())
  expect_portrait(tab, css(".gift canvas"), book[6].wings())
}

fn winner_in_pond() -> BrowserTab {
  var game = game_with_moon_nymph()
  feed_for_amber(edit game, 0)
  tab = open_game(game)
  tab.click("Pond")
  tab.click("Let it emerge")
  tab
}

test "the right picture delights the collector, and the next one arrives with a gift" {
  tab = winner_in_pond()
  tab.double_click("Show Saffron to the collector")
  expect tab.is_visible("“That's my moon! I'll be late lighting the whole street.”")
  expect tab.is_visible("The next collector has brought you a wild damselfly, Marina.")
  tab.click("Meet the next collector")
  expect tab.is_visible("Request 2 of 8") and tab.is_visible("A red sun on a blue sea")
  expect on_table(tab) == ["Saffron", "Marina"] and not tab.is_checked("Show the recipe")
}

test "a later collector thanks the player in their own words, and the next brings their own gift" {
  var game = game_with_one_emblem()
  _ = play(edit game, 1)
  tab = open_game(without_last_window(game))
  tab.click("Show {game.book[game.gallery[1]].name} to the collector")
  expect tab.is_visible("“I can almost smell the salt.”")
  expect tab.is_visible("The next collector has brought you a wild damselfly, Valentine.")
}

test "the last regular says that travelers will come, and nobody brings a gift" {
  set_time_limit(120s)
  var game = Game()
  _ = play(edit game, 8)
  winner = game.book[game.gallery[7]]
  tab = open_game(without_last_window(game))
  tab.click("Show {winner.name} to the collector")
  expect tab.name_of(css("dialog")) == "The collector's verdict"
  expect tab.texts(css("dialog :is(p, h2, button)")) == [
    "Old Ysolde, the glazier",
    "“There it is. You're a better glazier than I ever was.”",
    "{winner.name} stays with you, and a portrait goes up in your gallery.",
    "That's every collector in town. From now on, travelers will come with emblems of their own.",
    "Meet the next collector",
  ]

  expect tab.count(css(".gift")) == 0
}

test "a reload during the verdict keeps the success, and it can't be claimed twice" {
  tab = winner_in_pond()
  tab.click("Show Saffron to the collector")
  tab.reload()
  tab.click("Show Saffron to the collector")
  expect tab.is_visible("Keep breeding") and saved_game(tab).gallery == [5]
}

test "the right genes are refused if the nymph went hungry" {
  tab = open_game(game_with_moon_nymph())
  tab.click("Pond")
  tab.click("Let it emerge")
  tab.click("Show Saffron to the collector")
  expect tab.texts(css(".visit li")).map(words => words.cut_text(". ").1 else "")
    == ["It needs more gold.", "It needs more azure and gold."]

  tab.press("escape")
  expect tab.is_visible("Request 1 of 8")
}

test "a tab that missed another's success shows the verdict of the collector who's there now" {
  tab = winner_in_pond()
  miss(tab, game_with_one_emblem())
  tab.click("Show Saffron to the collector")
  expect tab.texts(css(".visit .eyebrow")) == ["Captain Ferris"]
  expect tab.is_visible("Keep breeding") and saved_game(tab).gallery == [5]
}

test "a tab that missed a release doesn't promise a window to a damselfly that has gone" {
  tab = winner_in_pond()
  var game = saved_game(tab)
  game.choose(0)
  game.choose(1)
  game.release(5)
  miss(tab, game)
  tab.click("Show Saffron to the collector")
  expect tab.count(css(".visit")) == 0 and saved_game(tab) == game
}

fn is_in_sight(tab: BrowserTab, part: Str) -> Bool {
  (frame, box) = (tab.bounding_box(css(".visit")), tab.bounding_box(part))
  frame.y <= box.y and box.y + box.height <= frame.y + frame.height
}

test "on a small screen, a refusal opens at its pictures and pins, and one key closes it" {
  set_time_limit(120s)
  tab = open_game(Game())
  tab.click("Choose Ember")
  for key in ["escape", "enter"] {
    for (width, height) in [(360, 640), (568, 320)] {
      tab.resize(width, height)
      tab.click("Show Ember to the collector")
      wait(1s)
      expect tab.count(css(".visit li")) == 3
      expect tab.bounding_box(css(".verdict")).y > tab.bounding_box(css(".visit")).y
      if height == 640 {
        expect is_in_sight(tab, role(:img, "What's wanted"))
        expect is_in_sight(tab, role(:img, "What's shown"))
      }

      tab.press(key)
      expect tab.count(css(".visit")) == 0
    }
  }
}
