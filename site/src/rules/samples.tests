// Genes and pictures that several tests use.
import ./genes { Genome, Lean, both, wing_genes }
import ./pattern { Pattern }
import ./picture { Picture, fold }
import ./pigment { Diet }
import ./wings { grow }

pub const well_fed = Diet { azure: 2, gold: 3 }

// On a good diet, this is a green figure on amber.
pub fn on_amber(figure: Pattern, lean: Lean = :upright) -> Genome {
  Genome {
    front: wing_genes(both(figure), both(:azure), lean: both(lean)),
    back: wing_genes(both(:wash), both(:gold)),
  }
}

pub fn picture_of(genome: Genome, diet: Diet = well_fed) -> Picture { fold(grow(genome, diet)) }
