// Every damselfly that's at home, to choose from for the light table.
import ../rules/damselfly { Damselfly, Id }
import ../studio
import ./gene_card { Pips }
import ./portrait { Portrait }

pub view Perches() {
  <section aria-label="Your damselflies">
    <header class="heading">
      <h2>"Your damselflies"</h2>
      <p class="muted">"Choose any two, one after the other, to put them on the light table."</p>
    </header>
    <ul tabindex="-1">
      for id, fly in reverse studio.game.book key id {
        if not fly.is_released { <Perch id={id} fly={fly}/> }
      }
    </ul>
  </section>
}

view Perch(id: Id, fly: Damselfly) {
  <li>
    <button
      class="plain tile"
      aria-label="Choose {fly.name}"
      aria-pressed={studio.game.light_table.has(id)}
      on.click={studio.choose(id)}
    >
      <Portrait genome={fly.genome} diet={fly.diet} label="{fly.name}'s picture" height={200}/>
      <b>{fly.name}</b>
      <small>{fly.rank()}</small>
      if studio.recipe is some(recipe) { <Pips genome={fly.genome} recipe={recipe}/> }
    </button>
  </li>
}
