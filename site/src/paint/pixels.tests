// Compares what has been drawn with the rules, pixel by pixel.
import test_tabs { BrowserTab, role }
import ../rules/light { Light }
import ../rules/picture { light_at, spots }
import ../rules/shape { Point, point }
import ../rules/wings { Pane, Wings }

// `color_at` gives what's drawn at a place, which is measured from the hinge of the wings.
pub fn expect_folded(wings: Wings, color_at: fn(Point) -> Light) {
  for spot in clear_spots([wings.front.left, wings.back.left], 40) {
    expect color_at(spot).distance(light_at(wings, spot)) <= 4
  }
}

pub fn expect_spread(wings: Wings, color_at: fn(Point) -> Light) {
  held = [
    (wings.front.left, -65.0),
    (wings.front.right, 65.0),
    (wings.back.left, -115.0),
    (wings.back.right, 115.0),
  ]
  expect_apart(held, color_at)
}

// Panes that are held at these angles don't overlap, so each shows just its own glass.
fn expect_apart(held: [(Pane, F64)], color_at: fn(Point) -> Light) {
  for (pane, angle) in held {
    for spot in clear_spots([pane], 15) {
      expect color_at(spot.turned(angle - pane.lean)).distance(pane.glass_at(spot)) <= 4
    }
  }
}

pub fn expect_portrait(tab: BrowserTab, target: Str, wings: Wings) {
  canvas = find_canvas(tab, target, -68.0, 132.0)
  expect_folded(wings, spot => canvas.color_at(spot))
}

pub fn expect_folded_specimen(tab: BrowserTab, name: Str, wings: Wings) {
  canvas = find_canvas(tab, role(:img, "{name}, with wings folded"), -62.0, 152.0)
  expect_folded(wings, spot => canvas.color_at(spot))
}

pub fn expect_spread_specimen(tab: BrowserTab, name: Str, wings: Wings) {
  canvas = find_canvas(tab, role(:img, "{name}, with wings spread"), 14.0, 208.0)
  expect_spread(wings, spot => canvas.color_at(spot))
}

// The nymph has to be holding still, as it does for someone who asks for less motion.
pub fn expect_pads(tab: BrowserTab, wings: Wings) {
  canvas = find_canvas(tab, role(:img, "The nymph, swimming"), 0.0, 220.0)
  held = [
    (wings.back.left, -62.0),
    (wings.back.right, -118.0),
    (wings.front.left, -17.0),
    (wings.front.right, -163.0),
  ]
  expect_apart(held, spot => canvas.color_at(point(38.0 + 0.66 * spot.x, 0.66 * spot.y)))
}

// A canvas whose middle is `center_y` below the origin. `zoom` turns the wings' units into pixels
// of its box.
pub type Canvas { tab: BrowserTab, target: Text, middle: Point, center_y: F64, zoom: Point }

// Finds a canvas that's `span` high. Its box may have another shape, over which a test's `color_at`
// stretches it.
pub fn find_canvas(tab: BrowserTab, target: Str, center_y: F64, span: F64) -> Canvas {
  box = tab.bounding_box(target)
  across = span * size_of(tab, target, "width") / size_of(tab, target, "height")
  Canvas {
    tab,
    target,
    center_y,
    middle: point(box.width / 2.0, box.height / 2.0),
    zoom: point(box.width / across, box.height / span),
  }
}

fn size_of(tab: BrowserTab, target: Str, side: Str) -> F64 {
  tab.attribute(target, side)?.to_float() else panic("the canvas has no {side}")
}

pub fn Canvas.color_at(self, place: Point) -> Light {
  seen = @tab.color_at(
    @target,
    @middle.x + place.x * @zoom.x,
    @middle.y + (place.y - @center_y) * @zoom.y,
  )
  Light { red: seen.r, green: seen.g, blue: seen.b }
}

// Spots from all over the first pane, which are well away from the veins and from the edge of the
// pattern in every one.
fn clear_spots(panes: [Pane], count: Size) -> List<Point> {
  clear =
    spots.filter(spot => panes[0].covers(spot) and panes.all(pane => is_in_the_clear(pane, spot)))
  expect clear.size > count
  List.filled_by(count, i => clear[i * clear.size / count])
}

fn is_in_the_clear(pane: Pane, spot: Point) -> Bool {
  piece = piece_at(pane, spot)
  List
    .filled_by(12, i => point(0.0, 1.6).turned(30.0 * F64(i)))
    .all(it => piece_at(pane, point(spot.x + it.x, spot.y + it.y)) == piece)
}

fn piece_at(pane: Pane, spot: Point) -> (Int?, Bool) {
  on_wing = spot.turned(-pane.lean)
  (pane.shards.find_where(shard => shard.outline.contains(on_wing)), pane.pattern.contains(on_wing))
}
