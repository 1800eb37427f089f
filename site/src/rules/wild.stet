// The wild damselflies that a breeder starts with.
import ./damselfly { Damselfly }
import ./genes { Genome, both, gene, wing_genes }
import ./pigment { Diet }

pub const founders: List<Damselfly> = [
  Damselfly {
    name: "Selene",
    genome: Genome {
      front: wing_genes(both(:moon), gene(:rose, :azure)),
      back: wing_genes(gene(:rays, :wash), both(:gold)),
    },
    diet: Diet { azure: 2, rose: 2, gold: 1 },
  },
  Damselfly {
    name: "Marigold",
    genome: Genome {
      front: wing_genes(both(:orb), both(:azure)),
      back: wing_genes(both(:wash), both(:gold)),
    },
    diet: Diet { azure: 2, gold: 3 },
  },
  Damselfly {
    name: "Ember",
    genome: Genome {
      front: wing_genes(both(:orb), gene(:rose, :gold)),
      back: wing_genes(both(:rays), gene(:rose, :azure)),
    },
    diet: Diet { rose: 3, gold: 2 },
  },
]
