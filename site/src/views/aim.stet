// The design that the player is breeding toward.
import ../rules/designs { Design }
import ../studio
import ./portrait { Portrait }
import ./recipe { Recipe }

pub view Aim(design: Design) {
  live genome = design.sketch.genome()

  <aside class="aim panel" aria-label="Your aim">
    <header>
      <div class="niche">
        <Portrait genome={@genome} diet={design.sketch.diet} label="Your design" height={320}/>
      </div>
      <div class="about">
        <p class="eyebrow">"Your aim"</p>
        <h2>{design.title}</h2>
        <button class="small" on.click={studio.drop_aim()}>"Drop the aim"</button>
      </div>
    </header>
    <Recipe genome={@genome} diet={design.sketch.diet}/>
  </aside>
}
