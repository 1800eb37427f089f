// The six traits that genes give a damselfly, in words, and how they compare with a recipe.
import ./genes { Gene, Genome, Lean, WingGenes }
import ./pattern { Pattern }
import ./pigment { Pigment }

pub table Wing | label: Str {
  front        | "Front"
  back         | "Back"
}

pub type Aspect = pattern | tint | lean

pub data Trait { wing: Wing, aspect: Aspect }

pub const traits: List<Trait> =
  Wing.all.flat_map(wing => Aspect.all.map(aspect => Trait { wing, aspect }))

pub fn genes_for(genome: Genome, wing: Wing) -> WingGenes {
  if wing == :front { genome.front } else { genome.back }
}

// How a trait shows. Two damselflies show it alike exactly when these words are the same.
pub fn Trait.shown_by(self, genome: Genome) -> Text {
  genes = genes_for(genome, @wing)
  match @aspect {
    :pattern => genes.shown_pattern().name
    :tint => tint_words(genes)
    :lean => lean_words(genes.lean_steps())
  }
}

fn tint_words(genes: WingGenes) -> Text {
  (a, b) = (genes.tint.from_mother, genes.tint.from_father)
  if a == b { a.name } else if Int(a) < Int(b) { "{a.name}+{b.name}" } else { "{b.name}+{a.name}" }
}

pub table lean_words(steps: Int) -> Str {
  -2   => "far left"
  -1   => "left"
  1    => "right"
  2    => "far right"
  else => "upright"
}

// `carried` means that the trait doesn't show as it should, but that one of the copies is useful.
pub type Fit = shown | carried | missing

pub fn Trait.fit(self, genome: Genome, recipe: Genome) -> Fit {
  if @shown_by(genome) == @shown_by(recipe) { return :shown }
  (genes, wanted) = (genes_for(genome, @wing), genes_for(recipe, @wing))
  is_carried = match @aspect {
    :pattern => share_a_copy(genes.pattern, wanted.pattern)
    :tint => share_a_copy(genes.tint, wanted.tint)
    :lean => share_a_copy(genes.lean, wanted.lean)
  }

  if is_carried { :carried } else { :missing }
}

fn share_a_copy<T: Equal>(a: Gene<T>, b: Gene<T>) -> Bool {
  a.has(b.from_mother) or a.has(b.from_father)
}

pub fn count_traits(genome: Genome, recipe: Genome, fit: Fit) -> Size {
  traits.count(it => it.fit(genome, recipe) == fit)
}

pub type Allele = pattern(Pattern) | tint(Pigment) | lean(Lean)

// One copy of one of the six genes.
pub data GeneCopy { wing: Wing, allele: Allele }

// As in "rose in back".
pub fn GeneCopy.in_words(self) -> Text {
  match @allele {
    :pattern(pattern) => "{pattern.name} in {@wing.name}"
    :tint(pigment) => "{pigment.name} in {@wing.name}"
    :lean(lean) => "{lean.name} lean in {@wing.name}"
  }
}

// The copies that a recipe needs, and that none of these genomes has.
pub fn lacked_by(genomes: [Genome], recipe: Genome) -> List<GeneCopy> {
  var lacked = List<GeneCopy>()
  for wing in Wing.all {
    (held, wanted) = (genomes.map(it => genes_for(it, wing)), genes_for(recipe, wing))
    (patterns, tints) = (held.map(it => it.pattern), held.map(it => it.tint))
    leans = held.map(it => it.lean)
    lacked += absent(patterns, wanted.pattern).map(it => GeneCopy { wing, allele: :pattern(it) })
    lacked += absent(tints, wanted.tint).map(it => GeneCopy { wing, allele: :tint(it) })
    if wanted.lean_steps() == 0 and can_cancel(leans) { continue }
    lacked += absent(leans, wanted.lean).map(it => GeneCopy { wing, allele: :lean(it) })
  }

  lacked
}

// A left and a right add up to upright, so those that have both can do without an upright copy.
fn can_cancel(held: [Gene<Lean>]) -> Bool {
  held.any(it => it.has(:left)) and held.any(it => it.has(:right))
}

fn absent<T: Equal + Copy>(held: [Gene<T>], wanted: Gene<T>) -> List<T> {
  var copies: List<T> = [wanted.from_mother]
  if wanted.from_father != wanted.from_mother { copies.push(wanted.from_father) }
  copies.filter(allele => not held.any(it => it.has(allele)))
}
