// Draws a collector's marks over a portrait.
import browser
import ../rules/picture { spots }
import ../rules/remarks { Remark }
import ./drawing { Pen, fill, lead, stroke, trace_oval }

// Each spot that misses gets a dot, which is dark with a light rim so that it shows on any glass.
pub fn paint_misses(pen: Pen, misses: [Size]) {
  for i in misses {
    trace_oval(pen, spots[i].x, spots[i].y, 0.5, 0.5)
    stroke(pen, "white", 0.55)
    fill(pen, lead)
  }
}

// Each remark gets a numbered pin at the spot that it's about.
pub fn paint_pins(pen: Pen, remarks: [Remark]) {
  pen.font = "bold 6px sans-serif"
  pen.text_align = :center
  pen.text_baseline = :middle
  for i, remark in remarks {
    trace_oval(pen, remark.spot.x, remark.spot.y, 4.2, 4.2)
    fill(pen, "white")
    stroke(pen, lead, 0.7)
    pen.fill_style = lead
    pen.fill_text("{i + 1}", remark.spot.x, remark.spot.y + 0.4)
  }
}
