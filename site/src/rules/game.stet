// A whole game: the stud book, the light table, the pond, the gallery and the player's designs.
must only panic explicitly

import json { Json }
import unicode
import ./breeding { Luck, cross }
import ./clutch { Clutch, Nymph, grew_from, wastes_no_meal }
import ./commissions { commission }
import ./damselfly { Damselfly, Id, Parents }
import ./designs { Design, Portfolio, Refusal }
import ./judge { judge }
import ./light_table { Table }
import ./names { name_for }
import ./picture { fold }
import ./pigment { Diet, Pigment }
import ./sketch { Sketch }
import ./stock { can_breed, newcomers_take_nothing_away, unstocked }
import ./stud_book { are_in, descends, follows_parents, is_at_home, keeps_wings }
import ./wild { founders }
import ./wings { grow }

pub type Game {
  // Every damselfly that the player has had, including those that were released.
  pub readonly book: List<Damselfly>,
  pub readonly light_table: Table,
  pub readonly pond: Clutch? = none,
  // The damselfly that satisfied each collector so far.
  pub readonly gallery: List<Id> = [],
  // Whether the player can see the genes and meals that make the open emblem.
  pub readonly is_recipe_open: Bool = true,
  pub readonly portfolio: Portfolio = Portfolio(),
}
  // Every bred damselfly, and every nymph, has one copy of each gene from each of its parents.
  claim every fly in @book {
    if fly.parents is some(parents) { descends(fly.genome, parents, @book) }
  }
  claim if @pond is some(clutch) {
    are_in(clutch.parents, @book)
      and (every nymph in clutch.nymphs { descends(nymph.genome, clutch.parents, @book) })
  }
  // Parents come before their young, so no damselfly is its own ancestor.
  claim every id, fly in @book { follows_parents(fly, id, @book) and fly.generation <= id }
  // A nymph that has emerged is an adult in the book, and no other nymph is that adult.
  claim if @pond is some(clutch) {
    every nymph in clutch.nymphs {
      if nymph.adult is some(id) {
        id < @book.size and grew_from(@book[id], nymph, clutch.parents)
      }
    }
  }
  claim if @pond is some(clutch) {
    every place, nymph in clutch.nymphs {
      every earlier in 0..place {
        nymph.adult is none or clutch.nymphs[earlier].adult != nymph.adult
      }
    }
  }
  // A wild damselfly is never released, so no gene can be lost for good.
  claim every fly in @book { not (fly.is_wild() and fly.is_released) }
  claim is_at_home(@light_table.left, @book) and is_at_home(@light_table.right, @book)
  claim every id in @gallery { id < @book.size }
  // The wild stock can give every trait of every design.
  claim every design in @portfolio.designs { can_breed(@book, design.sketch) }
  claim every design in @portfolio.designs {
    if design.window is some(id) { id < @book.size }
  }
  // The gene marks follow one thing at a time.
  claim @portfolio.aimed() is none or not @is_recipe_open
  claim every method { keeps_wings(old @book, @book) }
  // Only emerging and a collector's gift add a damselfly, and only a release sends one away.
  claim every method except [emerge, show] { @book.size == old @book.size }
  claim every method except [release, call_back] { @book.starts_with(old @book) }
  // A move lights a window only for a damselfly that its collector accepts, and it stays lit. The
  // windows that were lit before may have been judged by another release.
  claim every method {
    every number in old @gallery.size..@gallery.size {
      commission(number).emblem.is_met_by(@book[@gallery[number]])
    }
  }
  claim every method { @gallery.starts_with(old @gallery) }
  // Only three moves touch the nymphs, and none feeds one a pigment that it has no gene for.
  claim every method except [pair, feed, emerge] { @pond == old @pond }
  claim every method {
    if wastes_no_meal(old @pond) { wastes_no_meal(@pond) }
  }
  // A move lights a design only for a damselfly whose folded picture passes.
  claim every method {
    every design in @portfolio.designs {
      if design.window is some(id) {
        old @portfolio.designs.has(design) or design.emblem().is_met_by(@book[id])
      }
    }
  }
  // No other move touches a design, or the aim.
  claim every method except [keep, discard, hold_up] {
    @portfolio.designs == old @portfolio.designs
  }
  claim every method except [aim_at, drop_aim, open_recipe, discard, hold_up] {
    @portfolio.aimed() == old @portfolio.aimed()
  }

pub Game is Json

pub fn Game.new() -> Game {
  claim result.book == founders and result.pond is none and result.gallery.is_empty()
  claim result.portfolio.designs.is_empty()

  Game { book: founders, light_table: Table { left: 0, right: 1, older: :left } }
}

// The damselfly with this number, unless there's none or it has been released.
pub fn Game.at_home(self, id: Id) -> Damselfly? {
  if is_at_home(id, @book) { @book[id] } else { none }
}

pub fn Game.choose(edit self, id: Id) {
  claim if id < @book.size and not @book[id].is_released {
    @light_table.left == id or @light_table.right == id
  } else {
    @light_table == old @light_table
  }

  if is_at_home(id, @book) { @light_table = @light_table.choosing(id) }
}

// Pairs the two on the light table. Their clutch, with a nymph for each egg, replaces the last one.
pub fn Game.pair(edit self, eggs: [Luck]) {
  claim @pond is some(clutch)
    and clutch.nymphs.size == eggs.size
    and clutch.parents == Parents { mother: @light_table.left, father: @light_table.right }

  // Each nymph hatches unfed, from an egg of its own.
  claim @pond is some(clutch)
    and clutch.nymphs == eggs.map(luck => Nymph {
      genome: cross(@book[@light_table.left].genome, @book[@light_table.right].genome, luck),
    })

  claim identical(self, Game { ..old self, pond: @pond })

  (mother, father) = (@light_table.left, @light_table.right)
  nymphs =
    eggs.map(luck => Nymph { genome: cross(@book[mother].genome, @book[father].genome, luck) })
  @pond = Clutch { parents: Parents { mother, father }, nymphs }
}

// The nymph at this place in the clutch, unless it has emerged.
pub fn Game.swimming(self, place: Size) -> Nymph? {
  claim if @pond is some(clutch)
      and place < clutch.nymphs.size
      and clutch.nymphs[place].adult is none {
    result == clutch.nymphs[place]
  } else {
    result is none
  }

  nymph = try (try @pond).nymphs.get(place)
  if nymph.adult is none { nymph } else { none }
}

// Whether a new clutch would displace a nymph that the player has started to raise.
pub fn Game.has_fed_nymph(self) -> Bool {
  @pond is some(clutch)
    and clutch.nymphs.any(nymph => nymph.adult is none and nymph.diet != Diet {})
}

// Returns false if there's no hungry nymph at that place, or it has no gene for that pigment.
pub fn Game.feed(edit self, place: Size, meal: Pigment) -> Bool {
  claim result == (old @swimming(place) is some(nymph) and nymph.can_eat(meal))
  claim if not result { identical(self, old self) }
  claim if result and old @swimming(place) is some(before) {
    before.diet.plus(meal) is some(diet) and @swimming(place) == Nymph { ..before, diet }
  }

  claim every other: Size { other == place or @swimming(other) == old @swimming(other) }

  nymph = @swimming(place) else return false
  if not nymph.can_eat(meal) { return false }
  diet = nymph.diet.plus(meal) else panic("a nymph that can eat isn't full")
  if edit @pond is some(clutch) { clutch.nymphs[place].diet = diet }
  true
}

// Turns a nymph into an adult, and puts that on the light table.
pub fn Game.emerge(edit self, place: Size) -> Id? {
  claim (result is none) == (old @swimming(place) is none)
  claim @swimming(place) is none
  claim if old @swimming(place) is some(nymph) and old @pond is some(clutch) {
    result == old @book.size
      and @book.size == old @book.size + 1
      and grew_from(@book[old @book.size], nymph, clutch.parents)
  }

  claim if result is none { identical(self, old self) }
  claim every other: Size { other == place or @swimming(other) == old @swimming(other) }

  nymph = try @swimming(place)
  parents = (try @pond).parents
  id = @book.size
  @book.push(Damselfly {
    name: name_for(@book.count(fly => not fly.is_wild())),
    genome: nymph.genome,
    diet: nymph.diet,
    parents,
    generation: max(@book[parents.mother].generation, @book[parents.father].generation) + 1,
  })

  if edit @pond is some(clutch) { clutch.nymphs[place].adult = id }
  @light_table = @light_table.choosing(id)
  id
}

pub fn Game.can_release(self, id: Id) -> Bool {
  is_at_home(id, @book) and not @book[id].is_wild() and not @light_table.has(id)
}

pub fn Game.release(edit self, id: Id) {
  claim every other, fly in old @book {
    @book[other].is_released
      == (fly.is_released or (other == id and fly.parents is not none and not @light_table.has(id)))
  }

  if @can_release(id) { @book[id].is_released = true }
}

pub fn Game.call_back(edit self, id: Id) {
  claim every other, fly in old @book {
    @book[other].is_released == (fly.is_released and other != id)
  }

  if id < @book.size { @book[id].is_released = false }
}

pub fn Game.open_recipe(edit self, is_open: Bool) {
  claim @is_recipe_open == is_open
  claim is_open or @portfolio == old @portfolio

  @is_recipe_open = is_open
  if is_open { @portfolio.drop_aim() }
}

// Shows a damselfly to the collector who's waiting. If it's accepted, its portrait goes in the
// gallery, and the next collector arrives.
pub fn Game.show(edit self, id: Id) -> Bool {
  spec emblem = commission(old @gallery.size).emblem.picture()
  claim result
    == (is_at_home(id, old @book)
      and judge(fold(grow(old @book[id].genome, old @book[id].diet)), emblem).is_accepted())
  claim if result { @gallery == old @gallery + [id] } else { identical(self, old self) }

  // The next collector's gift joins the book, since their emblem can't be bred without it.
  claim if result and commission(@gallery.size).gift is some(gift) {
    @book == old @book + [gift]
  } else {
    @book == old @book
  }

  fly = @at_home(id) else return false
  if not fly.passes_for(commission(@gallery.size).emblem.picture()) { return false }

  @gallery.push(id)
  @is_recipe_open = false
  if commission(@gallery.size).gift is some(gift) {
    @book.push(gift)
    prove every design in @portfolio.designs { can_breed(@book, design.sketch) } by {
      newcomers_take_nothing_away(old @book, @book, design.sketch)
    }

    @light_table = @light_table.choosing(id).choosing(@book.size - 1)
  }

  true
}

// Keeps a sketch as a design, or fails with a Refusal.
pub fn Game.keep(edit self, title: Str, sketch: Sketch) {
  spec before = old @portfolio.designs
  claim succeeds
    == (can_breed(@book, sketch)
      and before.size < 24
      and 1 <= unicode.trim(title).char_count() <= 40
      and (every design in before { not design.sketch.is_like(sketch) }))
  claim if fails {
    identical(self, old self)
  } else {
    @portfolio.designs == before + [Design { title: unicode.trim(title), sketch }]
  }

  claim identical(self, Game { ..old self, portfolio: @portfolio })

  if unstocked(@book, sketch) is some(lacked) { fail Refusal.unstocked(lacked) }
  @portfolio.keep(title, sketch)
}

pub fn Game.discard(edit self, design: Design) {
  claim not @portfolio.designs.has(design)
  claim every other in old @portfolio.designs { other == design or @portfolio.designs.has(other) }
  claim every other in @portfolio.designs { old @portfolio.designs.has(other) }
  claim @portfolio.aimed()
    == (if old @portfolio.aimed() == design { none } else { old @portfolio.aimed() })
  claim identical(self, Game { ..old self, portfolio: @portfolio })

  @portfolio.discard(design)
}

pub fn Game.aim_at(edit self, design: Design) {
  claim if @portfolio.designs.has(design) and design.window is none {
    @portfolio.aimed() == design
  } else {
    identical(self, old self)
  }

  claim identical(self, Game { ..old self, portfolio: @portfolio, is_recipe_open: @is_recipe_open })

  if @portfolio.aim_at(design) { @is_recipe_open = false }
}

pub fn Game.drop_aim(edit self) {
  claim @portfolio.aimed() is none
  claim identical(self, Game { ..old self, portfolio: @portfolio })

  @portfolio.drop_aim()
}

// Holds a damselfly up to the aim. If it passes, the design is lit with it, and the aim ends.
pub fn Game.hold_up(edit self, id: Id) -> Bool {
  claim result
    == (is_at_home(id, @book)
      and old @portfolio.aimed() is some(aim)
      and aim.emblem().is_met_by(@book[id]))
  claim if result { @portfolio.aimed() is none } else { identical(self, old self) }

  // Only that design changes, and only by its window.
  claim @portfolio.designs.size == old @portfolio.designs.size
  claim every place, design in old @portfolio.designs {
    @portfolio.designs[place]
      == (if result and old @portfolio.aimed() == design {
        Design { ..design, window: id }
      } else {
        design
      })
  }

  claim identical(self, Game { ..old self, portfolio: @portfolio })

  (fly, aimed) = (@at_home(id) else return false, @portfolio.aimed() else return false)
  if not fly.passes_for(aimed.emblem().picture()) { return false }
  @portfolio.light_aim(id)
  true
}

// The game after starting over. It has no gifts yet, so a design that needs one can't come along.
pub fn Game.started_over(self, keeps_designs: Bool) -> Game {
  claim keeps_designs or identical(result, Game())
  claim identical(result, Game { ..Game(), portfolio: result.portfolio })
  claim result.portfolio.aimed() is none
  claim if keeps_designs {
    result.portfolio.designs
      == @portfolio.designs
        .filter(it => can_breed(founders, it.sketch))
        .map(it => Design { title: it.title, sketch: it.sketch, window: none })
  }

  if keeps_designs {
    Game { ..Game(), portfolio: @portfolio.carried_to(founders) }
  } else {
    Game()
  }
}
