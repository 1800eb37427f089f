// What can be asked of a stud book, which lists every damselfly that the player has had.
must only panic explicitly

import ./breeding { is_child_of }
import ./damselfly { Damselfly, Id, Parents }
import ./genes { Genome }

pub fn are_in(parents: Parents, book: [Damselfly]) -> Bool {
  parents.mother < book.size and parents.father < book.size and parents.mother != parents.father
}

pub fn descends(child: Genome, parents: Parents, book: [Damselfly]) -> Bool {
  are_in(parents, book)
    and is_child_of(child, book[parents.mother].genome, book[parents.father].genome)
}

pub spec fn follows_parents(fly: Damselfly, id: Id, book: [Damselfly]) -> Bool {
  parents = fly.parents else return fly.generation == 0
  parents.mother < id < book.size
    and parents.father < id
    and fly.generation == max(book[parents.mother].generation, book[parents.father].generation) + 1
}

pub fn is_at_home(id: Id, book: [Damselfly]) -> Bool { id < book.size and not book[id].is_released }

// An adult never leaves the book, and nothing about it changes but whether it's released.
pub spec fn keeps_wings(before: [Damselfly], after: [Damselfly]) -> Bool {
  before.size <= after.size
    and (every id, fly in before {
      after[id] == Damselfly { ..fly, is_released: after[id].is_released }
    })
}
