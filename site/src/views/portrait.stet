// The folded picture of some wings, as a still.
import browser
import ../paint/scenes { paint_portrait }
import ../rules/critique { Critique }
import ../rules/genes { Genome }
import ../rules/pigment { Diet }
import ../rules/wings { grow }

// `height` is in the canvas's own pixels, and should be about twice what's shown. One that
// `is_lazy` isn't painted until it's nearly in sight, which suits a list that may be long.
pub view Portrait(
  genome: Genome,
  diet: Diet,
  label: Str,
  height: Int,
  marks: Critique? = none,
  is_lazy: Bool = false,
) {
  var canvas: HTMLCanvasElement? = none

  fn paint_when_near(element: HTMLCanvasElement) {
    IntersectionObserver(
      entries => if entries.any(it => it.is_intersecting) { @canvas = element },
      root_margin: "400px",
      scroll_margin: "400px",
    ).observe(element)
  }

  task repaint {
    restart on @canvas, genome, diet, marks

    paint_portrait(@canvas else return, grow(genome, diet), marks)
  }

  <canvas
    class="portrait"
    width={height * 4 / 5}
    height={height}
    role="img"
    aria-label={label}
    on.mount={if is_lazy { paint_when_near(element) } else { @canvas = element }}
  ></canvas>
}
