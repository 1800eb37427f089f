// Reads a saved game, which may have been edited by hand.
import json
import ./game { Game }

// The JSON reader tests the claims on Game. The gallery is judged here instead, since as one of
// those it would make all of the artwork a part of the saved layout.
pub fn read_save(text: Str) -> Game? {
  claim match json.try_decode<Game>(text) {
    some(game) if game.is_gallery_earned() => result == game
    else => result is none
  }

  game = try json.try_decode<Game>(text)
  if game.is_gallery_earned() { game } else { none }
}
