// Whole drawings, each of which fills a canvas.
import browser
import ../rules/critique { Critique }
import ./marks { paint_misses, paint_pins }
import ../rules/wings { Wings }
import ./body { Livery, paint_body }
import ./glass { paint_panes, pose }
import ./drawing { ease, fresh_pen, look_at, mix }

// A damselfly whose wings are between spread, at 0, and folded, at 1. The view closes in on the
// picture as it forms.
pub fn paint_specimen(canvas: HTMLCanvasElement, wings: Wings, livery: Livery, folded: F64) {
  pen = fresh_pen(canvas) else return
  closeness = ease((folded - 0.45) / 0.55)
  look_at(pen, mix(14.0, -62.0, ease(folded / 0.9)), mix(208.0, 152.0, closeness))
  paint_panes(pen, pose(wings, folded))
  paint_body(pen, livery)
}

// Only the folded wings, with a collector's marks if there are any.
pub fn paint_portrait(canvas: HTMLCanvasElement, wings: Wings, marks: Critique?) {
  pen = fresh_pen(canvas) else return
  look_at(pen, -68.0, 132.0)

  // In a thumbnail, strong veins would crowd out the picture.
  paint_panes(pen, pose(wings, 1.0), vein_opacity: if canvas.height < 300 { 0.14 } else { 0.36 })
  if marks is some(critique) {
    paint_misses(pen, critique.verdict.misses)
    paint_pins(pen, critique.remarks)
  }
}
