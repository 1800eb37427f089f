// A damselfly over the lamp, whose wings can be folded and spread.
import browser
import ../paint/body { livery_of }
import ../paint/scenes { paint_specimen }
import ../rules/damselfly { Damselfly }

const time_to_admire = 900ms
const ms_to_fold = 2000.0

// One that's `folding` arrives with its wings spread, and soon folds them.
pub type Arrival = spread | folding | folded

pub view Specimen(fly: Damselfly, arrives: Arrival = :folding) {
  var canvas: HTMLCanvasElement? = none

  // This goes from 0, for spread, to 100.
  var percent = if arrives == :folded { 100.0 } else { 0.0 }
  var is_closing = arrives == :folded

  live wings = fly.wings()
  live pose = if @percent == 100.0 {
    "folded"
  } else if @percent == 0.0 {
    "spread"
  } else {
    "partly folded"
  }

  action swing(closes: Bool, delay: Duration) {
    restart if running

    await sleep(delay)
    @is_closing = closes
    goal = if closes { 100.0 } else { 0.0 }
    if Window.matches_media("(prefers-reduced-motion: reduce)") { @percent = goal }
    var last_frame = await Window.next_frame()
    while @percent != goal {
      now = await Window.next_frame()
      step = 100.0 * (now - last_frame) / ms_to_fold
      @percent = (if closes { @percent + step } else { @percent - step }).clamp(0.0, 100.0)
      last_frame = now
    }
  }

  fn hold_at(position: Int) {
    swing.stop()
    @percent = F64(position.clamp(0, 100))
    @is_closing = position >= 100
  }

  task arrive {
    if arrives == :folding { swing(true, time_to_admire) }
  }

  task repaint {
    restart on @canvas, @percent, @wings

    paint_specimen(@canvas else return, @wings, livery_of(fly.genome, fly.diet), @percent / 100.0)
  }

  <div class="specimen">
    // A click on the damselfly is a shortcut for the button below it.
    <div role="presentation" on.click={swing(not @is_closing, 0s)}>
      <canvas
        width="960"
        height="680"
        role="img"
        aria-label="{fly.name}, with wings {@pose}"
        on.mount={@canvas = element}
      ></canvas>
    </div>
    <div class="fold-controls">
      <button
        class="small"
        aria-label={
          if @is_closing { "Spread {fly.name}'s wings" } else { "Fold {fly.name}'s wings" }
        }
        on.click={swing(not @is_closing, 0s)}
      >
        if @is_closing { "Spread" } else { "Fold" }
      </button>
      <input
        type="range"
        min="0"
        max="100"
        aria-label="How far {fly.name}'s wings are folded"
        value={@percent.to_int_clamped(0, 100)}
        on.input={hold_at(value)}
      />
    </div>
  </div>
}
