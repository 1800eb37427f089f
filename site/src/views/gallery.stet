// The portraits of the damselflies that satisfied collectors, or lit the player's designs.
import ../rules/collectors { regulars }
import ../rules/commissions { commission }
import ../rules/damselfly { Damselfly }
import ../rules/game { Game }
import ../studio
import ./portrait { Portrait }
import ./save_button { SaveButton }
import ./sketch_button { SketchButton }
import ./start_over { StartOver }

pub view Gallery() {
  // While "Start over?" is open, this is the game as it was when that opened.
  var asked_about: Game? = none
  live finished = studio.game.gallery

  <header class="heading">
    <h2>"Your gallery"</h2>
    <p class="muted">
      if @finished.is_empty() {
        "Each emblem that you breed for a collector will light one of these windows."
      } else {
        "You've bred {@finished.size.with_noun("emblem", "emblems")} for collectors."
      }
    </p>
    <button class="ghost small end" on.click={@asked_about = studio.game}>"Start over"</button>
  </header>
  <ol>
    for number, id in @finished key number {
      <CollectorsWindow number={number} fly={studio.game.book[id]}/>
    }
    for number in @finished.size..regulars.size {
      <li>
        <div class="niche unlit" role="img" aria-label="Window {number + 1}, still dark">
          "{number + 1}"
        </div>
      </li>
    }
  </ol>
  <OwnWindows/>
  if @asked_about is some(seen) { <StartOver seen={seen} on.close={@asked_about = none}/> }
}

view OwnWindows() {
  live designs = studio.game.portfolio.designs

  <section class="own" aria-label="Your own windows">
    <header class="heading">
      <h2>"Your own windows"</h2>
      if @designs.all(it => it.window is none) {
        <p class="muted">"Each design that you breed from the drawing board will hang here."</p>
      }
    </header>
    <ol>
      for design in @designs {
        fly = studio.game.book.get(design.window else continue) else continue
        <LitWindow title={design.title} fly={fly} is_lazy={true}>
          <small>"{fly.name}, {fly.rank().lower_ascii()}"</small>
        </LitWindow>
      }
    </ol>
  </section>
}

view CollectorsWindow(number: Size, fly: Damselfly) {
  live request = commission(number)

  <LitWindow title={@request.emblem.title} fly={fly}>
    <small>"{fly.name}, generation {fly.generation}"</small>
    <small>{@request.collector}</small>
  </LitWindow>
}

view LitWindow(title: Str, fly: Damselfly, children: view(), is_lazy: Bool = false) {
  <li>
    <div class="niche">
      <Portrait
        genome={fly.genome}
        diet={fly.diet}
        label="{fly.name}'s picture"
        height={480}
        is_lazy={is_lazy}
      />
      <SaveButton fly={fly}/>
    </div>
    <h3>{title}</h3>
    children()
    <SketchButton name={fly.name} genome={fly.genome} diet={fly.diet}/>
  </li>
}
