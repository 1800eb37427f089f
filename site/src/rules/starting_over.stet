// What becomes of a player's designs when they start over. `Game.started_over` makes the new game.
must only panic explicitly

import ./designs { Design }
import ./game { Game }
import ./stock { unstocked }
import ./traits { Trait }
import ./wild { founders }

// A design that a new game can't have, and the first of its traits that the founders can't give.
pub data Stranded { key design: Design, lacked: Trait }

pub fn stranded_designs(game: Game) -> List<Stranded> {
  game.portfolio.designs.filter_map(design => Stranded {
    design,
    lacked: try unstocked(founders, design.sketch),
  })
}

// A player who keeps their designs loses none without warning, and is warned of no other.
pub proof fn a_design_comes_along_or_is_stranded(game: Game, design: Design) {
  require game.portfolio.designs.has(design)
  claim game.started_over(true).portfolio.designs.has(Design { ..design, window: none })
    != stranded_designs(game).any(it => it.design == design)
}

pub proof fn a_design_comes_along_unchanged(game: Game, keeps_designs: Bool) {
  claim every design in game.started_over(keeps_designs).portfolio.designs {
    any before in game.portfolio.designs {
      design.title == before.title and design.emblem().picture() == before.emblem().picture()
    }
  }
}
