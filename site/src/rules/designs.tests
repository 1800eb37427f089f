import json
import ./game { Game }
import ./pigment { Diet }
import ./samples { game_with_designs, game_with_one_emblem, game_with_sunburst, sunburst, upright }

fn titles(game: Game) -> List<Text> { game.portfolio.designs.map(it => it.title) }

test "the same traits and meals are refused under any title, whichever tint comes first" {
  var game = game_with_sunburst()
  swapped = sunburst().with_side(:back, upright(:rays, :gold, :rose))
  expect game.keep(
    each("Dawn", "Sunburst", "", "x".repeat(41)),
    swapped,
  ) fails Refusal.already_kept("Sunburst")
  expect game == game_with_sunburst()
}

test "a title has 1 to 40 characters once it's trimmed, and needn't be new" {
  var game = game_with_sunburst()
  paler = sunburst().with_diet(Diet { rose: 3, gold: 1 })
  expect game.keep(each("", "   ", "\u{a0}\t\u{3000}"), paler) fails Refusal.untitled
  expect game.keep("x".repeat(41), paler) fails Refusal.long_title
  title = each("x", "Sunburst", "x".repeat(40), "é".repeat(40), "🌙".repeat(40))
  game.keep(" {title}\u{a0}", paler)
  expect titles(game) == ["Sunburst", title]
}

test "a 25th design is refused until one is discarded" {
  var game = game_with_designs(24)
  expect game.keep("Sunburst", sunburst()) fails Refusal.no_room
  game.discard(copy game.portfolio.designs[1])
  game.keep("Sunburst", sunburst())
  expect titles(game)[..2] == ["Study 1", "Study 3"] and titles(game)[23] == "Sunburst"
  expect json.try_decode<Game>(json.encode(game)) == game
}

test "a sketch is refused until the wild stock can give it" {
  tide = sunburst().with_side(:back, upright(:tide, :rose, :gold))
  var game = Game()
  expect game.keep("Tide", tide) fails Refusal.unstocked(Trait { wing: :back, aspect: :pattern })
  game = game_with_one_emblem()
  expect game.keep("Tide", tide) succeeds
}

test "discarding a design ends the aim only if it's the aim" {
  var game = game_with_designs(3)
  designs = copy game.portfolio.designs
  (aimed, discarded) = (designs[each(0..3)], designs[each(0..3)])
  game.aim_at(aimed)
  game.discard(discarded)
  expect game.portfolio.aimed()?.title == (if aimed == discarded { none } else { aimed.title })
}
