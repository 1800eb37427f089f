// A nymph in the water, which is seen to eat whenever its diet grows.
import browser
import ../paint/body { livery_of }
import ../paint/pond { Morsel, paint_pond }
import ../rules/clutch { Nymph }
import ../rules/pigment { Pigment }
import ../rules/wings { grow }

const seconds_to_eat = 0.8

pub view Swimmer(nymph: Nymph) {
  live wings = grow(nymph.genome, nymph.diet)
  live diet = nymph.diet

  fn swim(canvas: HTMLCanvasElement) {
    var morsels = List<Morsel>(), seconds = 0.0, drawn_diet = @diet
    var last_frame = await Window.next_frame()
    loop {
      for pigment in Pigment.all {
        if @diet.meals(pigment) > drawn_diet.meals(pigment) {
          morsels.push(Morsel { pigment, eaten: 0.0 })
        }
      }

      drawn_diet = @diet
      is_still = Window.matches_media("(prefers-reduced-motion: reduce)")
      morsels.retain(morsel => morsel.eaten < 1.0 and not is_still)
      paint_pond(canvas, @wings, livery_of(nymph.genome, @diet), morsels, seconds)
      if is_still { await until @diet != drawn_diet }

      // A hidden tab gets no frames, so a long gap counts as a short one.
      now = await Window.next_frame()
      passed = min(now - last_frame, 50.0) / 1000.0
      last_frame = now
      seconds += passed
      for edit morsel in morsels { morsel.eaten += passed / seconds_to_eat }
    }
  }

  <canvas
    class="water"
    width="960"
    height="680"
    role="img"
    aria-label="The nymph, swimming"
    on.mount={await swim(element)}
  ></canvas>
}
