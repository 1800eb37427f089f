// Both copies of all six genes, marked against the recipe if there is one.
import ../rules/genes { Genome }
import ../rules/pigment { Pigment }
import ../rules/traits { Aspect, Fit, Trait, Wing, count_traits, genes_for }
import ../studio

pub view GeneCard(genome: Genome, recipe: Genome? = none) {
  <span class="genes">
    for wing in Wing.all {
      <span class="wing" aria-hidden="true">{wing.label}</span>
      for aspect in Aspect.all {
        <GeneCell of={Trait { wing, aspect }} genome={genome} recipe={recipe}/>
      }
    }
  </span>
}

view GeneCell(of: Trait, genome: Genome, recipe: Genome?) {
  live genes = genes_for(genome, of.wing)
  live fit = recipe.map(wanted => of.fit(genome, wanted))
  live words = describe(of, genome) + verdict_of(@fit, studio.recipe_name)

  <span
    class="gene"
    class.shown={@fit == :shown}
    class.carried={@fit == :carried}
    role="img"
    aria-label={@words}
    data-tip={@words}
  >
    match of.aspect {
      :pattern => {
        <b>{@genes.shown_pattern().label}</b>
        <span class.masked={@genes.second_pattern() != @genes.shown_pattern()}>
          {@genes.second_pattern().label}
        </span>
      }
      :tint => {
        <Drop pigment={@genes.tint.from_mother}/>
        <Drop pigment={@genes.tint.from_father}/>
      }
      :lean => {
        <span class="arrow {@genes.lean.from_mother.name}"></span>
        <span class="arrow {@genes.lean.from_father.name}"></span>
      }
    }
  </span>
}

// A dot of pigment. It has its initial on it, for those who can't go by the color.
pub view Drop(pigment: Pigment) {
  <span class="drop {pigment.name}" aria-hidden="true">{pigment.label.first_bytes(1)}</span>
}

fn describe(of: Trait, genome: Genome) -> Text {
  genes = genes_for(genome, of.wing)
  copies = match of.aspect {
    :pattern => two_copies(genes.shown_pattern().name, "hiding", genes.second_pattern().name)
    :tint => two_copies(genes.tint.from_mother.name, "mixed with", genes.tint.from_father.name)
    :lean => two_copies(genes.lean.from_mother.name, "plus", genes.lean.from_father.name)
  }

  "{of.wing.label} {of.aspect.name}: {copies}."
}

fn two_copies(first: Str, joined_by: Str, second: Str) -> Text {
  if first == second { "{first}, twice" } else { "{first} {joined_by} {second}" }
}

fn verdict_of(fit: Fit?, recipe_name: Str) -> Text {
  match fit {
    some(:shown) => " It shows as in {recipe_name}."
    some(:carried) => " One copy is what {recipe_name} needs."
    else => ""
  }
}

// Six pips, of which the full ones are traits that show as in the recipe.
pub view Pips(genome: Genome, recipe: Genome) {
  live shown = count_traits(genome, recipe, :shown)
  live carried = count_traits(genome, recipe, :carried)

  <span class="pips" role="img" aria-label="{@shown} of 6 traits shown, and {@carried} carried">
    for pip in 0..6 {
      <span class.shown={pip < @shown} class.carried={@shown <= pip < @shown + @carried}></span>
    }
  </span>
}
