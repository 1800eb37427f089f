// The drawing board, where the player sketches an emblem of their own.
import ../rules/damselfly { Damselfly }
import ../rules/traits { Wing }
import ../studio
import ./choices { MealChoices, WingChoices }
import ./designs { Designs, KeepForm }
import ./specimen { Specimen }

pub view Board() {
  live imagined = Damselfly {
    name: "the sketch",
    genome: studio.sketch.genome(),
    diet: studio.sketch.diet,
  }

  <header class="heading">
    <h2 id="board" tabindex="-1">"Your sketch"</h2>
    <p class="muted">"Choose from all that your wild damselflies can give."</p>
  </header>
  <div class="board">
    <div class="easel">
      <div class="lamp light"><Specimen fly={@imagined} arrives={:folded}/></div>
    </div>
    <div class="controls">
      for wing in Wing.all { <WingChoices wing={wing}/> }
      <MealChoices/>
      <KeepForm/>
    </div>
  </div>
  <Designs/>
}
