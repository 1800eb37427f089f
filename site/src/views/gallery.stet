// The portraits of the damselflies that satisfied collectors.
import ../rules/collectors { regulars }
import ../rules/commissions { commission }
import ../rules/damselfly { Damselfly }
import ../studio
import ./portrait { Portrait }
import ./save_button { SaveButton }
import ./sketch_button { SketchButton }

pub view Gallery() {
  live finished = studio.game.gallery

  <header class="heading">
    <h2>"Your gallery"</h2>
    <p class="muted">
      if @finished.is_empty() {
        "Each emblem that you breed for a collector will light one of these windows."
      } else {
        "You've bred {@finished.size.with_noun("emblem", "emblems")} for collectors."
      }
    </p>
    <button class="ghost small end" on.click={studio.start_over()}>"Start over"</button>
  </header>
  <ol>
    for number, id in @finished key number {
      <LitWindow number={number} fly={studio.game.book[id]}/>
    }
    for number in @finished.size..regulars.size {
      <li>
        <div class="niche unlit" role="img" aria-label="Window {number + 1}, still dark">
          "{number + 1}"
        </div>
      </li>
    }
  </ol>
}

view LitWindow(number: Size, fly: Damselfly) {
  live request = commission(number)

  <li>
    <div class="niche">
      <Portrait genome={fly.genome} diet={fly.diet} label="{fly.name}'s picture" height={480}/>
      <SaveButton fly={fly}/>
    </div>
    <h3>{@request.emblem.title}</h3>
    <small>"{fly.name}, generation {fly.generation}"</small>
    <small>{@request.collector}</small>
    <SketchButton name={fly.name} genome={fly.genome} diet={fly.diet}/>
  </li>
}
