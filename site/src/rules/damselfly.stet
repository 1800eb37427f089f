// An adult damselfly.
import json { Json }
import ./genes { Genome }
import ./pigment { Diet }
import ./wings { Wings, grow }

// A damselfly's place in the stud book.
pub type Id = Size

pub data Parents is Json { mother: Id, father: Id }

// A wild damselfly has no recorded parents, and is of generation 0.
pub data Damselfly is Json {
  name: Text,
  genome: Genome,
  diet: Diet,
  parents: Parents? = none,
  generation: Size = 0,
  is_released: Bool = false,
}

pub fn Damselfly.is_wild(self) -> Bool { @parents is none }

pub fn Damselfly.wings(self) -> Wings { grow(@genome, @diet) }

pub fn Damselfly.rank(self) -> Text {
  if @is_wild() { "Wild" } else { "Generation {@generation}" }
}
