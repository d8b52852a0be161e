// Helpers that read the colors in screenshots, since what measures right may still be faint, clear
// or covered. Their reader is a program, which only --scripts can start. So a test that uses them
// is marked browser_only, which lets a plain `stet test` pass without it, and a script in test/
// runs it. There are several scripts, so that each takes under a minute.
import test_tabs { BoundingBox, BrowserTab, css }
import ./grid { Point }
import ./herd { Family }
import ./invention { invented }
import ./landmarks { opening_scoop }
import ./measuring { box_round, boxes_on_chart }
import ./opening { open_card }
import ./reading { lines_of, scoop_centers, sparkles_on }

pub data Color { red: Int, green: Int, blue: Int }

pub port Screenshots {
  colors_at(name: Str, pixels: [Point]) -> List<Color>
}

// This makes a pixel about as small as one of the chart's units.
fn pixel_ratio_for(width: F64) -> F64 {
  if width < 640.0 { 5.0 } else { 3.0 }
}

pub fn open_for_pictures(window: (Int, Int), frame_rate: Int) -> BrowserTab {
  open_card(window: window, pixel_ratio: pixel_ratio_for(F64(window.0)), frame_rate: frame_rate)
}

// `key` has the color that the card's key gives each family.
pub data Picture { name: Text, pixel_ratio: F64, chart: BoundingBox, key: List<Color> = [] }

// Tests run side by side, so no two pictures may have the same name.
pub fn take_picture(tab: BrowserTab, title: Str) -> Picture {
  picture = Picture {
    name: title.lower_ascii().replace(" ", "-"),
    pixel_ratio: pixel_ratio_for(tab.bounding_box(css("html")).width),
    chart: tab.bounding_box(css("#chart")),
  }

  tab.screenshot(picture.name)
  swatches = Family.all.map(it => tab.bounding_box(css(".key .family-{it.name} .swatch")))
  middles = swatches.map(it => (it.x + it.width / 2.0, it.y + it.height / 2.0))
  Picture { ..picture, key: picture.colors_in_window(middles) }
}

// The places are in CSS pixels, as a bounding box is.
pub fn Picture.colors_in_window(self, places: [(F64, F64)]) -> List<Color> {
  pixels = places.map(((x, y)) => {
    Point(grid.rounded(x * @pixel_ratio - 0.5), grid.rounded(y * @pixel_ratio - 0.5))
  })

  Screenshots.colors_at(@name, pixels)
}

// The points are in the chart's units. The browser paints the chart from a whole CSS pixel.
pub fn Picture.colors_at(self, points: [Point]) -> List<Color> {
  (left, top, scale) = (@chart.x.round(), @chart.y.round(), @chart.width / 2240.0)
  @colors_in_window(points.map(it => (left + F64(it.x) * scale, top + F64(it.y) * scale)))
}

// The points that aren't of such a color.
pub fn Picture.misses(self, points: [Point], is_right: fn(Color) -> Bool) -> List<Point> {
  var misses = List<Point>()
  for i, color in @colors_at(points) {
    if not is_right(color) { misses.push(points[i]) }
  }

  misses
}

// Rock and cushions are dark, and the dimmest salt isn't.
pub fn Color.is_dark(self) -> Bool { max(@red, max(@green, @blue)) < 110 }

// The lights are cream and the ring is white, and the palest salt is neither.
pub fn Color.is_lit(self) -> Bool { @red > 240 and @green > 240 and @blue > 200 }

// No family's salt is as yellow as this, and nor is the sun or the eater's tag.
pub fn is_sparkle(color: Color) -> Bool {
  color.red > 235 and color.green > 225 and color.blue < 60
}

// How light it looks, from 0 to 1, as WCAG has it.
pub fn Color.luminance(self) -> F64 {
  [red, green, blue] = [@red, @green, @blue].map(it => ((F64(it) / 255.0 + 0.055) / 1.055).pow(2.4))
    else panic("a color has three parts")
  0.2126 * red + 0.7152 * green + 0.0722 * blue
}

// In radians. Mixing in white or black doesn't change it.
pub fn Color.hue(self) -> F64 {
  (3.0.sqrt() * F64(@green - @blue)).atan2(F64(2 * @red - @green - @blue))
}

// The family whose color in the key this is a shade of.
pub fn Picture.family_of(self, color: Color) -> Family? {
  if color.is_dark() { return none }
  Family.all.first_where(it => (@key[Int(it)].hue() - color.hue()).cos() > 0.96)
}

// The center, and four points round it.
pub fn cross_at(center: Point, reach: Int) -> List<Point> {
  [(0, 0), (reach, 0), (-reach, 0), (0, reach), (0, -reach)].map(
    ((across, down)) => Point(center.x + across, center.y + down)
  )
}

// `points_of` gives the points where a scoop with this center should show its eater's color.
pub fn expect_salt_seen(picture: Picture, centers: [Point], points_of: fn(Point) -> List<Point>) {
  for family in Family.all {
    scoops =
      List.filled_by(centers.size, it => it).filter(it => invented.eater_of(it).family == family)
    points = scoops.flat_map(it => points_of(centers[it]))
    expect points.size > 50
    expect picture.misses(points, color => picture.family_of(color) == family) == []
  }
}

// The points at these distances along each of a path's lines: `from`, and then every `gap`.
pub fn points_along(tab: BrowserTab, selector: Str, gap: F64, from: F64 = 0.0) -> List<Point> {
  var points = List<Point>()
  if tab.count(css(selector)) == 0 { return points }
  for line in lines_of(tab, selector) {
    var ahead = from
    for i in 1..line.size {
      (start, length) = (line[i - 1], line[i - 1].distance_to(line[i]))
      while ahead < length {
        points.push(start.moved(start.bearing_to(line[i]), ahead))
        ahead += gap
      }

      ahead -= length
    }
  }

  points
}

// What's meant to be drawn over the lights and the salt, in the chart's units and with its outline.
pub fn markers_on(tab: BrowserTab) -> List<BoundingBox> {
  boxes = boxes_on_chart(tab, "#chart :is(.name-tag, .edge, [id^=stop-], .halo, #traveler)")
  sparkle_paint(tab) + boxes.map(it => BoundingBox {
    x: it.x - 10.0,
    y: it.y - 10.0,
    width: it.width + 20.0,
    height: it.height + 20.0,
  })
}

// Two narrow boxes for each sparkle, which cross, and take in its outline.
pub fn sparkle_paint(tab: BrowserTab) -> List<BoundingBox> {
  sparkles_on(tab).flat_map(corners => {
    [0, 2].map(tip => {
      box_round([tip, tip + 4, 1, 5].map(it => corners[it]), across: 5, down: 5)
    })
  })
}

pub fn is_in_any(point: Point, boxes: [BoundingBox]) -> Bool {
  boxes.any(
    it => 0.0 <= F64(point.x) - it.x <= it.width and 0.0 <= F64(point.y) - it.y <= it.height
  )
}

pub fn is_near_any(point: Point, dots: [Point]) -> Bool {
  dots.any(it => it.distance_to(point) < 14.0)
}

// Twelve points at each radius round a scoop.
pub fn circle_on(tab: BrowserTab, radii: [F64], scoop: Int = opening_scoop) -> List<Point> {
  center = scoop_centers(tab)[scoop]
  radii.flat_map(radius => List.filled_by(12, hour => center.moved(F64(hour) * 0.5236, radius)))
}
