// Measures the chart as the browser lays it out, after all of its transforms and styles.
import test_tabs { BoundingBox, BrowserTab, css }
import ./grid { Point }

// Whether the matches appear where the boxes are on the chart, each to within a pixel.
pub fn appears_at(tab: BrowserTab, selector: Str, wanted: [BoundingBox]) -> Bool {
  if not tab.is_visible(css(selector)) { return false }
  (chart, found) = (tab.bounding_box(css("#chart")), tab.bounding_boxes(css(selector)))
  scale = chart.width / 2240.0
  found.size == wanted.size and List.filled_by(found.size, i => i).all(i => {
    (box, place) = (found[i], wanted[i])
    [
      box.x - chart.x - place.x * scale,
      box.y - chart.y - place.y * scale,
      box.x + box.width - chart.x - (place.x + place.width) * scale,
      box.y + box.height - chart.y - (place.y + place.height) * scale,
    ].all(error => error.abs() <= 1.0)
  })
}

// Where the matches appear, in the chart's units.
pub fn boxes_on_chart(tab: BrowserTab, selector: Str) -> List<BoundingBox> {
  chart = tab.bounding_box(css("#chart"))
  scale = 2240.0 / chart.width
  tab.bounding_boxes(css(selector)).map(it => BoundingBox {
    x: (it.x - chart.x) * scale,
    y: (it.y - chart.y) * scale,
    width: it.width * scale,
    height: it.height * scale,
  })
}

// How far down the page has been scrolled, in pixels.
pub fn scrolled(tab: BrowserTab) -> F64 { -tab.bounding_box(css("html")).y }

// The smallest box that has the points in it, with this much to spare on each side.
pub fn box_round(points: [Point], across: Int = 0, down: Int = 0) -> BoundingBox {
  (xs, ys) = (points.map(it => it.x).sorted(), points.map(it => it.y).sorted())
  BoundingBox {
    x: F64(xs[0] - across),
    y: F64(ys[0] - down),
    width: F64(xs[xs.size - 1] - xs[0] + 2 * across),
    height: F64(ys[ys.size - 1] - ys[0] + 2 * down),
  }
}

// A cell is 14 wide and 16 tall.
pub fn box_round_cells(centers: [Point]) -> BoundingBox { box_round(centers, across: 7, down: 8) }
