import test_tabs { css }
import ../paint/downloads { expect_download }
import ../paint/pixels { expect_portrait }
import ../rules/campaign { play }
import ../rules/game { Game }
import ../rules/samples { game_with_pale_winner }
import ../steps { open_game }

with test_tabs

test "a new gallery has eight dark windows" {
  tab = open_game(Game())
  tab.click("Gallery")
  expect tab.count(css(".unlit")) == 8 and tab.count(css("li canvas")) == 0
}

test "a finished emblem lights a window, and its picture can be saved" {
  set_time_limit(120s)
  var game = game_with_pale_winner()
  expect game.show(5)
  tab = open_game(game)
  tab.click("Gallery")
  expect tab.is_visible("You've bred 1 emblem for collectors.")
  expect tab.texts(css("li h3, li small"))
    == ["A green moon on amber", "Saffron, generation 2", "Odile, the lamplighter"]
  expect tab.texts(css(".unlit")) == ["2", "3", "4", "5", "6", "7", "8"]
  expect_download(tab, game.book[5])
}

test "each window shows the wings of the damselfly that won it" {
  set_time_limit(120s)
  var game = game_with_pale_winner()
  expect game.show(5)
  _ = play(edit game, 2)
  tab = open_game(game)
  tab.click("Gallery")
  expect game.gallery.size == 3
  for number, id in game.gallery {
    fly = game.book[id]
    canvas = css("li:nth-child({number + 1}) canvas")
    expect tab.name_of(canvas) == "{fly.name}'s picture"
    expect_portrait(tab, canvas, fly.wings())
  }
}

fn finished_game() -> Game {
  var game = Game()
  _ = play(edit game, 8)
  game
}

test "once all eight windows are lit, a traveler arrives" {
  set_time_limit(120s)
  tab = open_game(finished_game())
  expect tab.is_visible("Request 9") and tab.is_visible("— A traveler from Cusco")
  tab.click("Gallery")
  expect tab.count(css(".unlit")) == 0
    and tab.texts(css("li h3")).last() == "An indigo swift among the stars"
}
