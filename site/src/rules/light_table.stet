// The light table, which always has two different damselflies on it.
import json { Json }
import ./damselfly { Id }

pub type Side = left | right

pub Side is Json

// A newcomer takes the place of the one that was chosen longer ago, which is on the `older` side.
pub data Table is Json { left: Id, right: Id, older: Side } where left != right

pub fn Table.has(self, id: Id) -> Bool { @left == id or @right == id }

pub fn Table.choosing(self, id: Id) -> Table {
  claim result.has(id)
  claim (result.left == id or result.left == @left)
    and (result.right == id or result.right == @right)

  if id == @left or (id != @right and @older == :left) {
    Table { ..self, left: id, older: :right }
  } else {
    Table { ..self, right: id, older: :left }
  }
}

pub proof fn choosing_two_in_turn_pairs_them(before: Table, first: Id, second: Id) {
  claim before.choosing(first).choosing(second).has(first)
  claim before.choosing(first).choosing(second).has(second)
}
