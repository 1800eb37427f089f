// How to play, with every pattern and tint on show.
import widgets/dialog
import ../rules/color_names { name_of }
import ../rules/designs { most_designs }
import ../rules/genes { both, gene, wing_genes }
import ../rules/pattern { Pattern }
import ../rules/pigment { Diet, Pigment, appetite }
import ../rules/wings { tint_of }
import ./chip { Chip }
import ./gene_card { Drop }
import ./pattern_sample { PatternSample }

const sample_diet = Diet { azure: 1, rose: 2, gold: 2 }

pub view FieldGuide(on.close) {
  <dialog.Dialog class="guide" aria-label="Field guide" on.close={on.close()}>
    <header>
      <h2>"Field guide"</h2>
      <button class="small" on.click={on.close()}>"Close"</button>
    </header>
    <p>
      "Pair two damselflies, feed the nymphs that you like, and let them emerge. "
      "The collector judges only the picture that the four folded wings make together."
    </p>
    <p>
      "The front wings and the back wings each have three genes: a pattern, a tint and a lean. "
      "A nymph gets one copy of every gene from each parent, chosen by chance."
    </p>
    <h3>"Patterns hide each other"</h3>
    <p>
      "Of two different copies, the one that comes first here shows. "
      "The other is in italics on a gene card, and can still be passed on."
    </p>
    <Patterns are_figures={true}/>
    <Patterns are_figures={false}/>
    <h3>"Tints mix"</h3>
    <p>
      "Both copies show. On a gene card, A is azure, R is rose and G is gold. "
      "Glass can only take light away, so it darkens wherever tints overlap."
    </p>
    <ul class="tints">
      for first in Pigment.all {
        for second in Pigment.all {
          if Int(first) <= Int(second) { <Tint first={first} second={second}/> }
        }
      }
    </ul>
    <h3>"Leans add up"</h3>
    <p>"Each tilted arrow tips the folded wings a step that way, and opposite arrows cancel."</p>
    <h3>"Meals aren't inherited"</h3>
    <p>
      "A nymph eats up to {appetite} meals, and each deepens one pigment for life. "
      "Its own young start pale again, so only the one that's for the collector needs feeding."
    </p>
    <h3>"Design your own"</h3>
    <p>
      "At the drawing board you can sketch any traits that your wild damselflies can give, "
      "and try meals on them. “Sketch this” starts from an adult or a nymph. "
      "You can keep up to {most_designs} sketches as designs."
    </p>
    <p>
      "Aim at a design, and the gene marks and the odds follow it in place of the recipe. "
      "The pond says which meals each nymph still needs. Opening the recipe drops the aim."
    </p>
    <p>
      "Hold an adult up to your aim, and it's judged as a collector would judge it. "
      "If it passes, its portrait hangs among your own windows until you discard the design. "
      "The collector goes on waiting."
    </p>
  </dialog.Dialog>
}

view Patterns(are_figures: Bool) {
  <ul class="patterns" aria-label={if are_figures { "Front patterns" } else { "Back patterns" }}>
    for pattern in Pattern.all {
      if pattern.is_figure != are_figures { continue }
      <li>
        <PatternSample pattern={pattern}/>
        {pattern.label}
      </li>
    }
  </ul>
}

view Tint(first: Pigment, second: Pigment) {
  live color = tint_of(wing_genes(both(:wash), gene(first, second)), sample_diet)

  <li>
    <Chip color={@color}/>
    <span class="copies" role="img" aria-label="{first.name} and {second.name}">
      <Drop pigment={first}/><Drop pigment={second}/>
    </span>
    <span class="name">{name_of(@color)}</span>
  </li>
}
