// Draws a damselfly twice, spread and folded, as a picture to keep.
import browser
import ../rules/damselfly { Damselfly }
import ./body { livery_of, paint_body }
import ./drawing { Pen, fresh_pen, lead, look_at }
import ./glass { paint_panes, pose }

pub fn paint_postcard(canvas: HTMLCanvasElement, fly: Damselfly) {
  canvas.width = 1800
  canvas.height = 1200
  pen = fresh_pen(canvas) else return
  look_at(pen, 0.0, 290.0)
  paint_paper(pen)
  paint_posed(pen, fly, -62.0, 0.0)
  paint_posed(pen, fly, 145.0, 1.0)

  pen.fill_style = lead
  pen.font = "italic 17px Palatino, Georgia, serif"
  pen.fill_text(fly.name, -196, -108)
  pen.font = "7px Palatino, Georgia, serif"
  pen.fill_text("{fly.rank()} · Stained Glass Damselflies", -196, -96)
}

fn paint_paper(pen: Pen) {
  glow = pen.create_radial_gradient(0, 0, 120, 0, 0, 280)
  glow.add_color_stop(0, "white")
  glow.add_color_stop(1, "#f8e3b8")
  pen.fill_style = glow
  pen.fill_rect(-220, -150, 440, 300)
}

fn paint_posed(pen: Pen, fly: Damselfly, x: F64, folded: F64) {
  pen.save()
  pen.translate(x, 12)
  paint_panes(pen, pose(fly.wings(), folded))
  paint_body(pen, livery_of(fly.genome, fly.diet))
  pen.restore()
}
