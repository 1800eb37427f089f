// Draws the pond under water, with a nymph in it. The view is 220 high, around the origin.
import browser
import ../rules/pigment { Pigment }
import ../rules/wings { Wings }
import ./body { Livery }
import ./nymph { mouth_x, paint_nymph }
import ./drawing { Pen, ease, fill, fresh_pen, look_at, mix, stroke, trace_oval }

// A meal that's on its way to the nymph. `eaten` goes from 0 to 1.
pub data Morsel { pigment: Pigment, eaten: F64 }

pub fn paint_pond(
  canvas: HTMLCanvasElement,
  wings: Wings,
  livery: Livery,
  morsels: [Morsel],
  seconds: F64,
) {
  pen = fresh_pen(canvas) else return
  look_at(pen, 0.0, 220.0)
  paint_sunbeams(pen, seconds)
  paint_weeds(pen, seconds)
  paint_bubbles(pen, seconds)
  pen.translate(38.0, 3.0 * (seconds * 0.9).sin())
  pen.rotate(0.04 * (seconds * 0.6).sin())
  for morsel in morsels { paint_morsel(pen, morsel) }
  paint_nymph(pen, wings, livery, seconds)
}

fn paint_sunbeams(pen: Pen, seconds: F64) {
  fade = pen.create_linear_gradient(0, -110, 0, 90)
  fade.add_color_stop(0, "rgb(220 255 225 / 0.16)")
  fade.add_color_stop(1, "rgb(220 255 225 / 0)")
  pen.fill_style = fade
  for beam in 0..5 {
    x = -110.0 + 68.0 * F64(beam) + 8.0 * (seconds * 0.3 + 2.0 * F64(beam)).sin()
    pen.begin_path()
    pen.move_to(x, -110)
    pen.line_to(x + 12.0 + 7.0 * F64(beam % 3), -110)
    pen.line_to(x - 15.0, 110)
    pen.line_to(x - 65.0, 110)
    pen.fill()
  }
}

fn paint_weeds(pen: Pen, seconds: F64) {
  for blade in 0..22 {
    root = -165.0 + 15.5 * F64(blade)
    height = 20.0 + F64(blade * 37 % 40) + root * root / 210.0
    sway = 9.0 * (seconds * 0.7 + F64(blade)).sin()
    pen.begin_path()
    pen.move_to(root - 3.0, 112)
    pen.quadratic_curve_to(root - 5.0 - sway, 112.0 - height / 2.0, root + sway, 112.0 - height)
    pen.quadratic_curve_to(root + 4.0 - sway, 112.0 - height / 2.0, root + 3.0, 112)
    fill(pen, if blade % 2 == 0 { "rgb(8 48 46 / 0.8)" } else { "rgb(38 110 84 / 0.55)" })
  }
}

fn paint_bubbles(pen: Pen, seconds: F64) {
  for bubble in 0..14 {
    climbed = seconds * (0.04 + 0.012 * F64(bubble % 4)) + 0.37 * F64(bubble)
    x = F64(bubble * 83 % 300) - 150.0 + 3.0 * (seconds + F64(bubble)).sin()
    radius = 1.0 + 0.6 * F64(bubble % 3)
    trace_oval(pen, x, mix(115.0, -115.0, climbed - climbed.floor()), radius, radius)
    stroke(pen, "rgb(220 255 245 / 0.35)", 0.5)
  }
}

// A little cloud of crumbs spirals down from the surface, and shrinks into the nymph's mouth.
fn paint_morsel(pen: Pen, morsel: Morsel) {
  left = 1.0 - ease(morsel.eaten)
  for crumb in 0..7 {
    angle = 0.9 * F64(crumb) + 5.0 * morsel.eaten
    reach = (8.0 + 2.0 * F64(crumb)) * left
    (x, y) = (mouth_x + 55.0 * left.sqrt() - 15.0 * left, -85.0 * left * left)
    trace_oval(pen, x + reach * angle.cos(), y + reach * angle.sin(), 2.6, 2.6)
    fill(pen, morsel.pigment.glass(12).css())
  }
}
