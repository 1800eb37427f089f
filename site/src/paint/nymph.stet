// Draws a nymph from above, facing right. Its wing pads are the panes that it would emerge with.
import browser
import math { pi }
import ../rules/wings { Wings }
import ./body { Livery }
import ./glass { HeldPane, paint_panes }
import ./drawing { Pen, fill, glaze, lead, stroke, trace_oval }

pub const mouth_x = 44.0

const skin = "#b8b878"
const dark_skin = "#8d9560"
const pad_scale = 0.66
const sides = [-1.0, 1.0]

pub fn paint_nymph(pen: Pen, wings: Wings, livery: Livery, seconds: F64) {
  for side in sides { paint_legs(pen, side, seconds) }
  paint_tail(pen, livery, seconds)
  paint_pads(pen, wings, seconds)
  trace_oval(pen, 8.0, 0.0, 17.0, 10.5)
  glaze(pen, skin)
  trace_oval(pen, 8.0, 0.0, 14.0, 3.0)
  fill(pen, dark_skin)
  paint_head(pen, livery)
}

fn paint_legs(pen: Pen, side: F64, seconds: F64) {
  pen.begin_path()
  for (hip, knee, foot) in [(18.0, 32.0, 54.0), (11.0, 20.0, 36.0), (4.0, 9.0, 17.0)] {
    paddle = 3.0 * (seconds * 2.0 + hip + side).sin()
    pen.move_to(hip, 0)
    pen.line_to(knee + paddle / 2.0, side * (44.0 - hip))
    pen.line_to(foot + paddle, side * (58.0 - 1.3 * hip))
  }

  stroke(pen, lead, 3.2)
  stroke(pen, skin, 1.8)
}

// Each segment bends a little from the one before, so that a wave runs down to the three gills.
fn paint_tail(pen: Pen, livery: Livery, seconds: F64) {
  pen.save()
  for segment in 0..10 {
    pen.translate(-11.0, 0)
    pen.rotate(0.07 * (seconds * 2.2 - 0.7 * F64(segment)).sin())
    trace_oval(pen, 0.0, 0.0, 8.0, 7.5 - 0.35 * F64(segment))
    glaze(pen, if segment % 2 == 0 { dark_skin } else { skin })
  }

  pen.translate(-6.0, 0)
  for side in sides {
    paint_gill(pen, side * (0.5 + 0.06 * (seconds * 3.0).sin()), livery.back)
  }

  paint_gill(pen, 0.0, livery.front)
  pen.restore()
}

fn paint_gill(pen: Pen, angle: F64, color: Str) {
  pen.save()
  pen.rotate(pi + angle)
  pen.begin_path()
  pen.move_to(0, 0)
  pen.quadratic_curve_to(30, -15, 46, 0)
  pen.quadratic_curve_to(30, 15, 0, 0)
  pen.line_to(38, 0)
  glaze(pen, color)
  pen.restore()
}

fn paint_pads(pen: Pen, wings: Wings, seconds: F64) {
  flutter = 1.5 * (seconds * 1.3).sin()
  pen.save()
  pen.scale(pad_scale, pad_scale)
  paint_panes(pen, [
    HeldPane { pane: wings.back.left, angle: -62.0 + flutter },
    HeldPane { pane: wings.back.right, angle: -118.0 - flutter },
    HeldPane { pane: wings.front.left, angle: -17.0 + flutter },
    HeldPane { pane: wings.front.right, angle: -163.0 - flutter },
  ])
  pen.restore()
}

fn paint_head(pen: Pen, livery: Livery) {
  pen.begin_path()
  for side in sides {
    pen.move_to(40, side * 4.0)
    pen.quadratic_curve_to(52, side * 5.0, 58, side * 14.0)
  }

  stroke(pen, skin, 1.0)
  trace_oval(pen, 33.0, 0.0, 10.0, 13.0)
  glaze(pen, skin)
  for side in sides {
    trace_oval(pen, 35.0, side * 11.5, 6.0, 5.5)
    glaze(pen, livery.front)
    trace_oval(pen, 36.5, side * 11.5 - 1.8, 1.6, 1.5)
    fill(pen, "rgb(255 255 255 / 0.85)")
  }
}
