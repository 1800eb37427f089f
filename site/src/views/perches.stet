// Every damselfly that's at home, to choose from for the light table.
import icons { Icon }
import ../rules/damselfly { Damselfly, Id }
import ../rules/roster { Order, roster }
import ../studio
import ./gene_card { Pips }
import ./portrait { Portrait }

var chosen_order = Order.newest

live orders = Order.all.filter(it => it != :closest or studio.recipe is not none)
live order = if @orders.has(@chosen_order) { @chosen_order } else { Order.newest }

pub view Perches() {
  <section aria-label="Your damselflies">
    <header class="heading">
      <h2>"Your damselflies"</h2>
      <p class="muted">"Choose any two to put them on the light table."</p>
      <div class="segmented" role="group" aria-label="Which come first">
        for choice in @orders {
          <button class="small" aria-pressed={choice == @order} on.click={@chosen_order = choice}>
            {choice.label}
            if choice == :closest { " to {studio.recipe_name}" }
          </button>
        }
      </div>
    </header>
    <ul key={@order} tabindex="-1">
      for id in roster(studio.game.book, @order, studio.recipe) {
        if studio.game.book.get(id) is some(fly) { <Perch id={id} fly={fly}/> }
      }
    </ul>
  </section>
}

view Perch(id: Id, fly: Damselfly) {
  <li>
    <button
      class="plain tile"
      aria-label="Choose {fly.name}"
      aria-pressed={studio.game.light_table.has(id)}
      on.click={studio.choose(id)}
    >
      <Portrait
        genome={fly.genome}
        diet={fly.diet}
        label="{fly.name}'s picture"
        height={200}
        is_lazy={true}
      />
      <b>{fly.name}</b>
      <small>{fly.rank()}</small>
      if studio.recipe is some(recipe) { <Pips genome={fly.genome} recipe={recipe}/> }
    </button>
    if studio.game.can_release(id) {
      <button
        class="ghost icon small release"
        aria-label="Release {fly.name}"
        data-tip="Release"
        on.click={studio.release(id)}
      >
        <Icon name={icons.x}/>
      </button>
    }
  </li>
}
