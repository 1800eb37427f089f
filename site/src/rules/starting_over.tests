// Which designs come along to a new game.
import json
import ./designs { Refusal }
import ./pattern { Pattern }
import ./pigment { Diet }
import ./sample_saves { game_with_gifts }
import ./samples {
  aiming, game_with_designs, game_with_own_window, sun_on_the_tide, sunburst, the_moon, upright,
}
import ./sketch { Sketch, WingSketch }

test "starting over gives just the game in which the same designs have been kept anew" {
  game = aiming(game_with_own_window(), "Sunburst", sunburst())
  var anew = Game()
  anew.keep("My moon", the_moon())
  anew.keep("Sunburst", sunburst())
  expect game.started_over(true) == anew and stranded_designs(game) == []
  expect game.started_over(false) == Game()
}

test "designs that came along can't be kept twice, and count toward the 24" {
  var game = game_with_designs(24).started_over(true)
  expect game == game_with_designs(24)
  expect game.keep("Again", copy game.portfolio.designs[6].sketch) fails Refusal.already_kept(
    "Study 7"
  )
  expect game.keep("Sunburst", sunburst()) fails Refusal.no_room
}

test "a design that needs a gift stays behind, and those around it come along" {
  var game = aiming(game_with_own_window(), "Tide", sun_on_the_tide())
  game.keep("Sunburst", sunburst())
  expect game.started_over(true).portfolio.designs.map(it => it.title) == ["My moon", "Sunburst"]
  expect stranded_designs(game).map(it => (it.design.title, it.lacked))
    == [("Tide", Trait { wing: :back, aspect: :pattern })]
}

// The founders have every tint, so only a pattern or a lean can need a gift.
test "with every gift, just the upright orbs and moons on rays or a wash come along" {
  set_time_limit(120s)
  figure = Pattern.all.filter(it => it.is_figure)[each(0..7)]
  (front_lean, back_lean) = each((0, 0), (1, 0), (0, -2))
  var game = game_with_gifts(7), expected = List<Text>()
  for ground in Pattern.all.filter(it => not it.is_figure) {
    front = WingSketch { ..upright(figure, :azure, :gold), lean_steps: front_lean }
    back = WingSketch { ..upright(ground, :rose, :azure), lean_steps: back_lean }
    game.keep(ground.name, Sketch(front, back, Diet { rose: 2 }))
    if figure is :orb | :moon and ground is :rays | :wash and front_lean == 0 and back_lean == 0 {
      expected.push(ground.name)
    }
  }

  after = game.started_over(true)
  expect after.portfolio.designs.map(it => it.title) == expected
  expect stranded_designs(game).size == 5 - expected.size
  expect json.try_decode<Game>(json.encode(after)) == after
}
