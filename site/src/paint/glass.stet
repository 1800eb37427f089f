// Draws wings. There's no separate drawing of the folded picture: each pane is multiplied into
// whatever is under it, so the picture appears when the panes overlap.
import browser
import ../rules/cut
import ../rules/light { Light, clear_glass }
import ../rules/shape { Outline, radians }
import ../rules/wings { Pane, Wings }
import ./drawing { Pen, ease, fill, lead, mix, stroke, trace_all, trace_outline }

// A pane, and how many degrees clockwise from upright it's held.
pub data HeldPane { pane: Pane, angle: F64 }

// Where the panes are when `folded` is between 0, for spread, and 1. They close one after another.
pub fn pose(wings: Wings, folded: F64) -> List<HeldPane> {
  [
    swing(wings.back.left, -115.0, folded / 0.76),
    swing(wings.back.right, 115.0, (folded - 0.08) / 0.76),
    swing(wings.front.left, -65.0, (folded - 0.3) / 0.6),
    swing(wings.front.right, 65.0, (folded - 0.4) / 0.6),
  ]
}

fn swing(pane: Pane, spread_angle: F64, progress: F64) -> HeldPane {
  HeldPane { pane, angle: mix(spread_angle, pane.lean, ease(progress)) }
}

// Draws the panes with their hinge at the origin.
pub fn paint_panes(pen: Pen, panes: [HeldPane], vein_opacity: F64 = 0.42) {
  for held in panes { turned(pen, held.angle, () => paint_lamplight(pen)) }
  for held in panes { turned(pen, held.angle, () => paint_glass(pen, held.pane)) }
  for held in panes {
    turned(pen, held.angle, () => paint_veins(pen, vein_opacity))
  }
}

fn turned(pen: Pen, degrees: F64, paint: fn()) {
  pen.save()
  pen.rotate(radians(degrees))
  paint()
  pen.restore()
}

// Whatever the background is, the light that enters the glass is the lamp's.
fn paint_lamplight(pen: Pen) {
  trace_outline(pen, cut.outline)
  fill(pen, "white")
}

fn paint_glass(pen: Pen, pane: Pane) {
  pen.global_composite_operation = :multiply
  for shard in pane.shards { tint(pen, shard.outline, shard.base) }
  trace_all(pen, pane.pattern.outlines)
  pen.clip(:evenodd)
  for shard in pane.shards { tint(pen, shard.outline, shard.stain) }
}

fn tint(pen: Pen, area: Outline, glass: Light) {
  if glass == clear_glass { return }
  trace_outline(pen, area)
  fill(pen, glass.css())
}

fn paint_veins(pen: Pen, opacity: F64) {
  trace_all(pen, cut.shards + cut.beads)

  // A faint shadow along each vein makes the glass between them look domed.
  stroke(pen, "rgb(60 30 70 / 0.035)", 2.0)
  stroke(pen, "rgb(35 28 43 / {opacity})", 0.36)
  trace_outline(pen, cut.outline)
  stroke(pen, lead, 0.8)
}
