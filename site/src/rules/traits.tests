import ./genes { Lean, gene }
import ./samples { on_amber }

// All the genes that a pair of wings can have, if its patterns are among these.
fn small_world(patterns: [Pattern]) -> List<WingGenes> {
  pairs_of(patterns)
    .flat_map(
      pattern => pairs_of(Pigment.all)
        .flat_map(tint => pairs_of(Lean.all).map(lean => WingGenes { pattern, tint, lean }))
    )
}

fn pairs_of<T: Copy>(alleles: [T]) -> List<Gene<T>> {
  alleles.flat_map(mothers => alleles.map(fathers => gene(mothers, fathers)))
}

// It's `looks_like` that the proof about recipes speaks of, but the six marks that a player sees.
test "all six traits are marked as shown just when a damselfly looks like the recipe" {
  all_genes = small_world([:orb, :moon])
  is_front = each(true, false)
  genomes = all_genes.map(it => if is_front {
    Genome { ..on_amber(:moon), front: it }
  } else {
    Genome { ..on_amber(:moon), back: it }
  })

  for i in 0..genomes.size by 7 {
    for genome in genomes {
      expect (count_traits(genome, genomes[i], :shown) == 6) == genome.looks_like(genomes[i])
    }
  }
}
