// The collectors who come in turn, and the emblems that they ask for.
import ./damselfly { Damselfly }
import ./genes { Genome, both, gene, wing_genes }
import ./judge { judge }
import ./picture { Picture, fold }
import ./pigment { Diet }
import ./wings { Wings, grow }

// An emblem is the folded picture of an imagined damselfly, so it's one that real wings can make.
pub data Emblem { title: Text, genome: Genome, diet: Diet }

pub fn Emblem.wings(self) -> Wings { grow(@genome, @diet) }

pub fn Emblem.picture(self) -> Picture {
  claim result == fold(grow(@genome, @diet))

  fold(@wings())
}

// Whether a collector accepts this damselfly for the emblem.
pub spec fn Emblem.is_met_by(self, fly: Damselfly) -> Bool {
  judge(fold(grow(fly.genome, fly.diet)), fold(grow(@genome, @diet))).is_accepted()
}

// A breeder who follows the recipe is never refused, whatever genes the damselfly hides.
pub proof fn the_recipe_works(emblem: Emblem, fly: Damselfly) {
  claim if fly.genome.looks_like(emblem.genome)
      and fly.diet == emblem.diet
      and grow(fly.genome, fly.diet) returns shown
      and grow(emblem.genome, emblem.diet) returns wanted
      and judge(fold(shown), fold(wanted)) returns verdict {
    verdict.is_accepted()
  }
}

// A collector may bring a wild damselfly, which has a gene that the emblem needs. It has no past,
// so it can join any stud book as it is.
pub type Gift = Damselfly where it.parents is none and it.generation == 0 and not it.is_released

pub data Commission {
  collector: Text,
  plea: Text,
  thanks: Text,
  emblem: Emblem,
  gift: Gift? = none,
}

fn wild(name: Str, genome: Genome, diet: Diet) -> Gift? { Damselfly { name, genome, diet } }

pub const regulars: List<Commission> = [
  Commission {
    collector: "Odile, the lamplighter",
    plea: "I saw it once through bottle glass, on my rounds, and I've wanted it ever since.",
    thanks: "That's my moon! I'll be late lighting the whole street.",
    emblem: Emblem {
      title: "A green moon on amber",
      genome: Genome {
        front: wing_genes(both(:moon), both(:azure)),
        back: wing_genes(both(:wash), both(:gold)),
      },
      diet: Diet { azure: 2, gold: 3 },
    },
  },
  Commission {
    collector: "Captain Ferris",
    plea: "Forty years of sunsets, and now my window faces a wall.",
    thanks: "I can almost smell the salt.",
    emblem: Emblem {
      title: "A red sun on a blue sea",
      genome: Genome {
        front: wing_genes(both(:orb), gene(:rose, :gold)),
        back: wing_genes(both(:tide), both(:azure)),
      },
      diet: Diet { azure: 1, rose: 2, gold: 2 },
    },
    gift: wild(
      "Marina",
      Genome {
        front: wing_genes(gene(:orb, :moon), both(:rose)),
        back: wing_genes(both(:tide), gene(:azure, :gold)),
      },
      Diet { azure: 2, rose: 2, gold: 1 },
    ),
  },
  Commission {
    collector: "Tobias, a shy baker",
    plea: "There's someone I can't say it to. Perhaps an insect could.",
    thanks: "Oh. Oh, that says it exactly. Wish me luck.",
    emblem: Emblem {
      title: "A crimson heart in golden rays",
      genome: Genome {
        front: wing_genes(both(:heart), both(:rose)),
        back: wing_genes(both(:rays), both(:gold)),
      },
      diet: Diet { rose: 4, gold: 1 },
    },
    gift: wild(
      "Valentine",
      Genome {
        front: wing_genes(both(:heart), gene(:rose, :azure)),
        back: wing_genes(both(:wash), both(:rose)),
      },
      Diet { azure: 4 },
    ),
  },
  Commission {
    collector: "Dr. Imani, the astronomer",
    plea: "It has been cloudy for eleven weeks. I need one star that I can count on.",
    thanks: "First magnitude, without a doubt. I'm adding it to the catalog.",
    emblem: Emblem {
      title: "A gold star in a violet halo",
      genome: Genome {
        front: wing_genes(both(:star), both(:gold)),
        back: wing_genes(both(:halo), gene(:azure, :rose)),
      },
      diet: Diet { azure: 1, rose: 2, gold: 2 },
    },
    gift: wild(
      "Vega",
      Genome {
        front: wing_genes(both(:star), gene(:azure, :gold)),
        back: wing_genes(both(:halo), both(:rose)),
      },
      Diet { azure: 2, rose: 1, gold: 2 },
    ),
  },
  Commission {
    collector: "Mrs. van Aalst, the gardener",
    plea: "The deer ate every bulb. Let them try to eat this one.",
    thanks: "And it will never drop a petal. Thank you, dear.",
    emblem: Emblem {
      title: "A pink tulip in a green wreath",
      genome: Genome {
        front: wing_genes(both(:tulip), both(:rose)),
        back: wing_genes(both(:halo), gene(:azure, :gold)),
      },
      diet: Diet { azure: 2, rose: 1, gold: 2 },
    },
    gift: wild(
      "Semper",
      Genome {
        front: wing_genes(both(:tulip), gene(:rose, :gold)),
        back: wing_genes(gene(:wash, :halo), both(:gold)),
      },
      Diet { rose: 4 },
    ),
  },
  Commission {
    collector: "Pia, who builds boats",
    plea: "Not upright, mind. A boat that's upright isn't going anywhere.",
    thanks: "Look at her heel! She's making eight knots at least.",
    emblem: Emblem {
      title: "A red sail in a gale",
      genome: Genome {
        front: wing_genes(both(:sail), gene(:rose, :gold), lean: both(:right)),
        back: wing_genes(both(:tide), both(:azure), lean: both(:right)),
      },
      diet: Diet { azure: 1, rose: 3, gold: 1 },
    },
    gift: wild(
      "Zephyr",
      Genome {
        front: wing_genes(both(:sail), both(:gold), lean: both(:right)),
        back: wing_genes(both(:tide), gene(:azure, :gold), lean: gene(:upright, :right)),
      },
      Diet { azure: 2, gold: 3 },
    ),
  },
  Commission {
    collector: "Brother Anselm",
    plea: "I was ringing the bell during the last one, and the next is in ninety years.",
    thanks: "So that's what everyone was shouting about.",
    emblem: Emblem {
      title: "An eclipse in an orange sky",
      genome: Genome {
        front: wing_genes(both(:orb), gene(:azure, :rose)),
        back: wing_genes(both(:halo), gene(:rose, :gold), lean: both(:left)),
      },
      diet: Diet { azure: 2, rose: 1, gold: 2 },
    },
    gift: wild(
      "Umbra",
      Genome {
        front: wing_genes(gene(:moon, :star), both(:azure), lean: both(:left)),
        back: wing_genes(gene(:rays, :halo), both(:rose), lean: both(:left)),
      },
      Diet { azure: 3, rose: 2 },
    ),
  },
  Commission {
    collector: "Old Ysolde, the glazier",
    plea: "They sleep on the wing, you know. I tried all my life to get that into a window.",
    thanks: "There it is. You're a better glazier than I ever was.",
    emblem: Emblem {
      title: "An indigo swift among the stars",
      genome: Genome {
        front: wing_genes(both(:swift), both(:rose), lean: both(:left)),
        back: wing_genes(both(:night), both(:azure), lean: both(:left)),
      },
      diet: Diet { azure: 3, rose: 2 },
    },
    gift: wild(
      "Vesper",
      Genome {
        front: wing_genes(both(:swift), gene(:azure, :rose), lean: gene(:left, :upright)),
        back: wing_genes(both(:night), gene(:rose, :gold), lean: both(:left)),
      },
      Diet { azure: 3, gold: 2 },
    ),
  },
]
