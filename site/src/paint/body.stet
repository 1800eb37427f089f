// Draws an adult's body from above, with the hinge of its wings at the origin.
import browser
import math { pi }
import ../rules/genes { Genome }
import ../rules/pigment { Diet }
import ../rules/wings { tint_of }
import ./drawing { Pen, fill, glaze, lead, stroke, trace_oval }

// The colors that a damselfly's front and back wings are stained.
pub data Livery { front: Text, back: Text }

pub fn livery_of(genome: Genome, diet: Diet) -> Livery {
  Livery { front: tint_of(genome.front, diet).css(), back: tint_of(genome.back, diet).css() }
}

const segments = 9
const segment_length = 10.4
const sides = [-1.0, 1.0]

pub fn paint_body(pen: Pen, livery: Livery) {
  for side in sides { paint_legs(pen, side) }
  paint_abdomen(pen, livery)
  paint_thorax(pen, livery)
  paint_head(pen, livery)
}

fn paint_legs(pen: Pen, side: F64) {
  pen.begin_path()
  for (hip, knee, foot) in [(-4.0, -5.0, -13.0), (1.0, 1.0, 6.0), (6.0, 12.0, 24.0)] {
    pen.move_to(0, hip)
    pen.line_to(side * 10.0, knee)
    pen.line_to(side * 13.0, foot)
  }

  stroke(pen, lead, 0.9)
}

fn paint_abdomen(pen: Pen, livery: Livery) {
  for segment in reverse 0..segments {
    top = 10.0 + F64(segment) * segment_length

    // The abdomen narrows at the waist, and swells again at the tip.
    half_width = 1.7 + 0.045 * F64((segment - 4) * (segment - 4))
    trace_rod(pen, top + half_width, top + segment_length + 1.0 - half_width, half_width)
    glaze(pen, if segment % 3 == 1 { livery.back } else { livery.front })
    pen.begin_path()
    pen.move_to(-half_width * 0.35, top + 3.0)
    pen.line_to(-half_width * 0.35, top + 7.0)
    stroke(pen, "rgb(255 255 255 / 0.55)", 0.6)
  }
}

fn trace_rod(pen: Pen, top: F64, bottom: F64, radius: F64) {
  pen.begin_path()
  pen.arc(0, top, radius, pi, 0)
  pen.arc(0, bottom, radius, 0, pi)
  pen.close_path()
}

fn paint_thorax(pen: Pen, livery: Livery) {
  trace_oval(pen, 0.0, 2.5, 5.4, 10.5)
  glaze(pen, livery.front)
  trace_oval(pen, 0.0, 2.5, 2.0, 10.2)
  glaze(pen, livery.back)
}

fn paint_head(pen: Pen, livery: Livery) {
  trace_oval(pen, 0.0, -10.5, 6.0, 3.2)
  glaze(pen, livery.back)
  for side in sides {
    trace_oval(pen, side * 5.8, -11.0, 3.5, 3.8)
    glaze(pen, livery.front)
    trace_oval(pen, side * 5.8 - 0.9, -12.3, 1.0, 1.1)
    fill(pen, "rgb(255 255 255 / 0.85)")
  }
}
