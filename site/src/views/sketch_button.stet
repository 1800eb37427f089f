// A button that copies to the drawing board what an adult or a nymph shows and has eaten.
import icons { Icon }
import ../rules/genes { Genome }
import ../rules/pigment { Diet }
import ../rules/sketch { sketch_of }
import ../studio

pub view SketchButton(name: Str, genome: Genome, diet: Diet) {
  <button
    class="ghost small"
    aria-label="Sketch this: {name}"
    on.click={studio.copy_to_board(sketch_of(genome, diet))}
  >
    <Icon name={icons.pencil}/>"Sketch this"
  </button>
}
