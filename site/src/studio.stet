// The page's state: the saved game, and where the player is in it.
import storage
import widgets/dialog
import widgets/toasts
import ./rules/clutch { lay_eggs }
import ./rules/commissions { commission }
import ./rules/damselfly { Damselfly, Id }
import ./rules/designs { Design }
import ./rules/game { Game }
import ./rules/genes { Genome }
import ./rules/pigment { Diet, Pigment }
import ./rules/sketch { Sketch, sketch_of }

pub table Room | label: Str {
  light_table  | "Light table"
  pond         | "Pond"
  gallery      | "Gallery"
  board        | "Drawing board"
}

pub var room = Room.light_table

// The place in the clutch of the nymph that's being looked at.
pub var watched: Size = 0

// What a damselfly is judged for: the request of the collector with this number, or a design.
pub type Occasion = collector(number: Size) | design(Design)

pub data Showing { fly: Damselfly, occasion: Occasion }

pub var showing: Showing? = none

// `:unsent` is the area that outlasts a crash of the browser. Earlier releases saved in `:local`,
// and a game that's there is played on from until the first move is saved.
live earlier_save = storage.slot("game", Game())
live saved = storage.slot("game", @earlier_save.value, area: :unsent)

pub live game = @saved.value

pub live is_save_unreadable =
  @saved.is_unreadable or (@saved.found is none and @earlier_save.is_unreadable)

pub live request = commission(@game.gallery.size)

pub live aim = @game.portfolio.aimed()

// The genes to mark damselflies against, while the player has the recipe open or has an aim.
pub live recipe: Genome? = if @game.is_recipe_open {
  @request.emblem.genome
} else {
  @aim.map(it => it.sketch.genome())
}

pub live recipe_name = if @aim is none { "the recipe" } else { "your design" }

// What has been drawn on the board, which isn't saved. Until something is, the board has the first
// wild damselfly's traits, which any stock can give.
var drawn: Sketch? = none
pub live sketch = @drawn else sketch_of(@game.book[0].genome, Diet {})

// Makes a move that can't be undone, but only on the game that the player chose it for. Another
// tab may have saved since, unheard or while a question was open. Returns false if it has.
fn play_on<E>(seen: Game, move: pure fn(edit Game) fails E) -> Bool {
  is_made = @saved.change(newest => {
    is_as_seen = newest == seen
    if is_as_seen { move(edit newest) }
    is_as_seen
  })

  if not is_made {
    toasts.show("The game had moved on, so that wasn't done. Here's how it stands now.")
  }

  is_made
}

pub fn choose(id: Id) { @saved.change(it => it.choose(id)) }

pub action release(id: Id) {
  overlap if running

  name = (@game.book.get(id) else return).name
  if not play_on(@game, it => it.release(id)) { return }
  if await toasts.show_with_button("{name} flew off over the reeds.", "Call back") {
    @saved.change(it => it.call_back(id))
  }
}

pub fn open_recipe(is_open: Bool) { @saved.change(it => it.open_recipe(is_open)) }

pub fn enter(room: Room) { @room = room }

pub action pair() {
  skip if running

  seen = @game
  if seen.has_fed_nymph() {
    detail = "A nymph that you've fed hasn't emerged. It will swim off when the new clutch hatches."
    if not await dialog.confirm("Start a new clutch?", detail: detail, accept: "Pair anyway") {
      return
    }
  }

  eggs = lay_eggs()
  if not play_on(seen, it => it.pair(eggs)) { return }
  @room = :pond
  watch(0)
}

// On a narrow screen the nymph is far above its card, and moving the focus brings it into view.
pub fn watch(place: Size) {
  @watched = place
  Window.focus("care")
}

pub fn feed(meal: Pigment) {
  place = @watched
  _ = play_on(@game, it => _ = it.feed(place, meal))
}

pub fn emerge() {
  place = @watched
  _ = play_on(@game, it => _ = it.emerge(place))
  Window.focus("care")
}

// The game moves on at once if it's accepted, so a reload during the verdict loses nothing.
pub fn show(id: Id) {
  (shown, is_accepted) = @saved.change(it => {
    // Another tab may have moved on, so the verdict is drawn from the game that's being changed.
    before = it.at_home(id).map(fly => Showing { fly, occasion: :collector(it.gallery.size) })
    (before, it.show(id))
  })

  @showing = shown
  if is_accepted { @room = :light_table }
}

pub fn hold_up(id: Id) {
  seen = @game
  (design, fly) = (@aim else return, seen.at_home(id) else return)
  if play_on(seen, it => _ = it.hold_up(id)) {
    @showing = Showing { fly, occasion: :design(design) }
  }
}

pub fn end_showing() { @showing = none }

pub fn draw(changed: Sketch) { @drawn = changed }

pub fn copy_to_board(original: Sketch) {
  @drawn = original
  @room = :board
  Window.focus("board")
}

// Fails with a Refusal, or returns false if the game had moved on.
pub fn keep(title: Str) -> Bool {
  on_board = @sketch
  play_on(@game, it => it.keep(title, on_board))
}

pub action discard(design: Design) {
  skip if running

  seen = @game
  loss = if design.window is none { "" } else { ", and its window will come down" }
  detail = "“{design.title}” will be gone for good{loss}."
  if await dialog.confirm(
    "Discard this design?",
    detail: detail,
    accept: "Discard it",
    is_destructive: true,
  ) {
    _ = play_on(seen, it => it.discard(design))
  }
}

pub fn aim_at(design: Design) { @saved.change(it => it.aim_at(design)) }

pub fn drop_aim() { @saved.change(it => it.drop_aim()) }

// `seen` is the game that the player was asked about.
pub fn start_over(seen: Game, keeps_designs: Bool) {
  fresh = seen.started_over(keeps_designs)
  if not play_on(seen, it => it = fresh) { return }
  release.stop()
  @drawn = none
  @room = :light_table
  if keeps_designs {
    toasts.show("{fresh.portfolio.designs.size.with_noun("design", "designs")} came along.")
  }
}
