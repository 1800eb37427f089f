// The folded picture of some wings, as a still.
import browser
import ../paint/scenes { paint_portrait }
import ../rules/critique { Critique }
import ../rules/genes { Genome }
import ../rules/pigment { Diet }
import ../rules/wings { grow }

// `height` is in the canvas's own pixels, and should be about twice what's shown.
pub view Portrait(genome: Genome, diet: Diet, label: Str, height: Int, marks: Critique? = none) {
  var canvas: HTMLCanvasElement? = none

  task repaint {
    restart on @canvas, genome, diet, marks

    paint_portrait(@canvas else return, grow(genome, diet), marks)
  }

  <canvas
    class="portrait"
    width={height * 4 / 5}
    height={height}
    role="img"
    aria-label={label}
    on.mount={@canvas = element}
  ></canvas>
}
