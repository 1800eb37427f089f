// An adult damselfly.
import json { Json }
import ./genes { Genome }
import ./judge { judge }
import ./picture { Picture, fold }
import ./pigment { Diet }
import ./wings { Wings, grow }

// A damselfly's place in the stud book.
pub type Id = Size

pub data Parents is Json { mother: Id, father: Id }

// A wild damselfly has no recorded parents, and is of generation 0.
pub data Damselfly is Json {
  name: Text,
  genome: Genome,
  diet: Diet,
  parents: Parents? = none,
  generation: Size = 0,
  is_released: Bool = false,
}

pub fn Damselfly.is_wild(self) -> Bool { @parents is none }

pub fn Damselfly.wings(self) -> Wings { grow(@genome, @diet) }

// Whether a collector who wants this picture would accept it. Folding is slow, so a caller with
// many to judge makes the picture once.
pub fn Damselfly.passes_for(self, wanted: Picture) -> Bool {
  judge(fold(@wings()), wanted).is_accepted()
}

pub fn Damselfly.rank(self) -> Text {
  if @is_wild() { "Wild" } else { "Generation {@generation}" }
}
