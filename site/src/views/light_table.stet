// The light table, where two damselflies are compared and paired.
import ../rules/damselfly { Damselfly, Id }
import ../studio
import ./gene_card { GeneCard }
import ./judging_buttons { HoldUpButton, ShowButton }
import ./pairing { Odds, Pairing }
import ./perches { Perches }
import ./save_button { SaveButton }
import ./sketch_button { SketchButton }
import ./specimen { Specimen }

pub view LightTable() {
  live pair = studio.game.light_table
  live left = studio.game.book[@pair.left]
  live right = studio.game.book[@pair.right]

  // A newcomer sees the whole idea at once: one damselfly spread, and the other folding.
  live is_first_visit = studio.game.pond is none and @pair.left == 0

  <div class="lamp light">
    <Specimen
      key={@pair.left}
      fly={@left}
      arrives={if @is_first_visit { :spread } else { :folding }}
    />
    <Specimen key={@pair.right} fly={@right}/>
  </div>
  <div class="bench">
    <Label id={@pair.left} fly={@left}/>
    <Pairing mother={@left} father={@right}/>
    <Label id={@pair.right} fly={@right}/>
  </div>
  <Perches/>
  <Odds mother={@left} father={@right}/>
}

view Label(id: Id, fly: Damselfly) {
  <article class="label" aria-label={fly.name}>
    <header>
      <h2>{fly.name}</h2>
      <SaveButton fly={fly}/>
      <ShowButton id={id} fly={fly} class="small"/>
    </header>
    <p>{lineage(fly, studio.game.book)}</p>
    <GeneCard genome={fly.genome} recipe={studio.recipe}/>
    <footer>
      <SketchButton name={fly.name} genome={fly.genome} diet={fly.diet}/>
      if studio.aim is not none { <HoldUpButton id={id} fly={fly} class="small"/> }
    </footer>
  </article>
}

fn lineage(fly: Damselfly, book: [Damselfly]) -> Text {
  parents = fly.parents else return fly.rank()
  "{fly.rank()}, of {book[parents.mother].name} and {book[parents.father].name}"
}
