// Small helpers for drawing on a canvas.
import browser
import math { tau }
import ../rules/shape { Outline }

pub type Pen = CanvasRenderingContext2D

// The color of veins and outlines, like the lead between the pieces of a window.
pub const lead = "#231c2b"

// Returns the canvas's pen, with the canvas wiped.
pub fn fresh_pen(canvas: HTMLCanvasElement) -> Pen? {
  pen = try canvas.get_context("2d")
  pen.reset_transform()
  pen.clear_rect(0, 0, canvas.width, canvas.height)
  pen.line_join = :round
  pen.line_cap = :round
  pen
}

// Puts `center_y` in the middle of the canvas, and zooms so that the canvas is `span` high.
pub fn look_at(pen: Pen, center_y: F64, span: F64) {
  (width, height) = (F64(pen.canvas.width), F64(pen.canvas.height))
  zoom = height / span
  pen.set_transform(zoom, 0, 0, zoom, width / 2.0, height / 2.0 - center_y * zoom)
}

pub fn trace_outline(pen: Pen, outline: Outline) { trace_all(pen, [outline]) }

pub fn trace_all(pen: Pen, outlines: [Outline]) {
  pen.begin_path()
  for outline in outlines {
    for i, corner in outline.corners {
      if i == 0 { pen.move_to(corner.x, corner.y) } else { pen.line_to(corner.x, corner.y) }
    }

    pen.close_path()
  }
}

pub fn trace_oval(pen: Pen, x: F64, y: F64, radius_x: F64, radius_y: F64) {
  pen.begin_path()
  pen.ellipse(x, y, radius_x, radius_y, 0, 0, tau)
}

pub fn fill(pen: Pen, color: Str) {
  pen.fill_style = color
  pen.fill()
}

pub fn stroke(pen: Pen, color: Str, width: F64) {
  pen.stroke_style = color
  pen.line_width = width
  pen.stroke()
}

// Fills the path, and edges it with lead.
pub fn glaze(pen: Pen, color: Str) {
  fill(pen, color)
  stroke(pen, lead, 0.8)
}

pub fn mix(from: F64, to: F64, share: F64) -> F64 { from + (to - from) * share }

// Goes from 0 to 1 as `share` does, but starts and stops gently.
pub fn ease(share: F64) -> F64 {
  part = share.clamp(0.0, 1.0)
  part * part * (3.0 - 2.0 * part)
}
