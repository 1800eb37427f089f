// The collector who's waiting, with their emblem and its recipe.
import ../rules/collectors { regulars }
import ../studio
import ./portrait { Portrait }
import ./recipe { Recipe }

pub view Collector() {
  live emblem = studio.request.emblem
  live number = studio.game.gallery.size + 1

  <aside class="collector panel" aria-label="The collector's request">
    <p class="eyebrow">
      if @number <= regulars.size {
        "Request {@number} of {regulars.size}"
      } else {
        "Request {@number}"
      }
    </p>
    <div class="emblem niche" class.beside-aim={studio.aim is not none}>
      <Portrait genome={@emblem.genome} diet={@emblem.diet} label="The emblem" height={520}/>
    </div>
    <div class="plea">
      <h2>{@emblem.title}</h2>
      <blockquote>"“{studio.request.plea}”"</blockquote>
      <p class="muted">"— {studio.request.collector}"</p>
    </div>
    <div class="recipe">
      <label>
        <input
          type="checkbox"
          role="switch"
          checked={studio.game.is_recipe_open}
          on.change={studio.open_recipe(checked)}
        />
        "Show the recipe"
      </label>
      if studio.game.is_recipe_open {
        <Recipe genome={@emblem.genome} diet={@emblem.diet}/>
      } else if studio.aim is not none {
        <p class="muted">"Opening it drops your aim."</p>
      } else {
        <p class="muted">"Work it out by eye, or peek."</p>
      }
    </div>
  </aside>
}
