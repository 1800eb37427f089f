// Saved games for the tests to read, both honest and forged.
import json
import ./game { Game }
import ./samples { wild_stock }
import ./wild { founders }

// A game that the first release saved.
pub const first_release: Str = embed "saves/first_release.json"

// Every forgery goes through here, so that none can quietly miss if a save's text changes.
pub fn forge_text(saved: Str, honest: Str, forged: Str) -> Text {
  expect saved.contains(honest)
  saved.replace(honest, forged)
}

// The game's save, with some of its text replaced.
pub fn forge(game: Game, honest: Str, forged: Str) -> Text {
  forge_text(json.encode(game), honest, forged)
}

// Whether the game's save stops being readable once some of its text is replaced.
pub fn is_refused(game: Game, honest: Str, forged: Str) -> Bool {
  expect json.try_decode<Game>(json.encode(game)) == game
  json.try_decode<Game>(forge(game, honest, forged)) is none
}

// A new game that already has the gifts that come once this many collectors are satisfied.
pub fn game_with_gifts(finished: Size) -> Game {
  json.decode<Game>(forge(Game(), json.encode(founders), json.encode(wild_stock(finished))))
}

// The game with its newest window taken back, so that its winner can be shown again.
pub fn without_last_window(game: Game) -> Game {
  (lit, fewer) = (game.gallery, game.gallery[..game.gallery.size - 1].list())
  json.decode<Game>(forge(game, json.encode(lit), json.encode(fewer)))
}
