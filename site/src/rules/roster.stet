// The orders in which the damselflies at home can be listed.
import ./damselfly { Damselfly, Id }
import ./genes { Genome }
import ./traits { count_traits }

pub table Order | label: Str {
  newest        | "Newest"
  wild          | "Wild"
  closest       | "Closest"
}

// Those that tie are listed newest first. Without a recipe, none is closer than another.
pub fn roster(book: [Damselfly], order: Order, recipe: Genome?) -> List<Id> {
  claim every id in result { id < book.size and not book[id].is_released }
  claim every id, fly in book { fly.is_released or result.has(id) }

  var ids = List<Id>()
  for id, fly in book {
    if not fly.is_released { ids.push(id) }
  }

  ids.sort_by(id => (-standing(book[id], order, recipe), -id))
  ids
}

fn standing(fly: Damselfly, order: Order, recipe: Genome?) -> Int {
  match order {
    :newest => 0
    :wild => if fly.is_wild() { 1 } else { 0 }
    :closest => {
      wanted = recipe else return 0
      2 * count_traits(fly.genome, wanted, :shown) + count_traits(fly.genome, wanted, :carried)
    }
  }
}
