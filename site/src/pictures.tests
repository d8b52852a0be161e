// Reads the colors in screenshots, since what measures right may still be faint, clear or covered.
// test/pictures.sh runs these.
import test_tabs { BoundingBox, BrowserTab, browser_only, css, open_tab }
import ./grid { Point }
import ./herd { Family }
import ./invention { invented }
import ./reading { scoop_centers }

data Color { red: Int, green: Int, blue: Int }

port Screenshots {
  colors_at(name: Str, pixels: [Point]) -> List<Color>
}

with test_tabs, Screenshots = process("screenshots.mjs")

const titles = ["The cave", "By family", "By drought", "By tusk", "Seating plan"]

// This makes a pixel of a screenshot smaller than one of the chart's units.
const pixel_ratio = 3.0

fn open_card() -> BrowserTab {
  tab = open_tab("/")
  tab.resize(1440, 900, pixel_ratio: pixel_ratio)
  tab.set_frame_rate(5)
  tab
}

// `key` has the color that the card's key gives each family.
data Picture { name: Text, chart: BoundingBox, key: List<Color> }

// Tests run side by side, so no two pictures may have the same name.
fn take_picture(tab: BrowserTab, title: Str) -> Picture {
  name = title.lower_ascii().replace(" ", "-")
  tab.screenshot(name)
  swatches = Family.all.map(it => tab.bounding_box(css(".key .family-{it.name} .swatch")))
  Picture {
    name,
    chart: tab.bounding_box(css("#chart")),
    key: Screenshots.colors_at(name, swatches.map(middle_of)),
  }
}

fn pixel_at(x: F64, y: F64) -> Point {
  Point(grid.rounded(x * pixel_ratio - 0.5), grid.rounded(y * pixel_ratio - 0.5))
}

fn middle_of(box: BoundingBox) -> Point {
  pixel_at(box.x + box.width / 2.0, box.y + box.height / 2.0)
}

// The points are in the chart's units. The browser paints the chart from a whole CSS pixel.
fn Picture.colors_at(self, points: [Point]) -> List<Color> {
  (left, top, scale) = (@chart.x.round(), @chart.y.round(), @chart.width / 2240.0)
  pixels = points.map(it => pixel_at(left + F64(it.x) * scale, top + F64(it.y) * scale))
  Screenshots.colors_at(@name, pixels)
}

// The points that aren't of such a color.
fn Picture.misses(self, points: [Point], is_right: fn(Color) -> Bool) -> List<Point> {
  var misses = List<Point>()
  for i, color in @colors_at(points) {
    if not is_right(color) { misses.push(points[i]) }
  }

  misses
}

// Rock and cushions are dark, and the dimmest salt isn't.
fn Color.is_dark(self) -> Bool { max(@red, max(@green, @blue)) < 110 }

// In radians. Mixing in white or black doesn't change it.
fn Color.hue(self) -> F64 {
  (3.0.sqrt() * F64(@green - @blue)).atan2(F64(2 * @red - @green - @blue))
}

// The family whose color in the key this is a shade of.
fn Picture.family_of(self, color: Color) -> Family? {
  if color.is_dark() { return none }
  Family.all.first_where(it => (@key[Int(it)].hue() - color.hue()).cos() > 0.96)
}

// The center, and four points round it.
fn cross_at(center: Point, reach: Int) -> List<Point> {
  [(0, 0), (reach, 0), (-reach, 0), (0, reach), (0, -reach)].map(
    ((across, down)) => Point(center.x + across, center.y + down)
  )
}

// `points_of` gives the points where a scoop with this center should show its eater's color.
fn expect_salt_seen(picture: Picture, centers: [Point], points_of: fn(Point) -> List<Point>) {
  for family in Family.all {
    scoops =
      List.filled_by(centers.size, it => it).filter(it => invented.eater_of(it).family == family)
    points = scoops.flat_map(it => points_of(centers[it]))
    expect points.size > 100
    expect picture.misses(points, color => picture.family_of(color) == family) == []
  }
}

test "every scoop fills its cell with its family's color, and the rock beside it is untouched" {
  browser_only()
  set_time_limit(120s)
  title = titles[each(0..titles.size)]
  tab = open_card()
  tab.set_reduced_motion(true)
  tab.click(title)
  tab.click("Lights off")
  (dug, centers) = (take_picture(tab, "{title} dug"), scoop_centers(tab))

  // A cell reaches 7 from its center, but its outline or a seam takes up to 1.25 of that.
  expect_salt_seen(dug, centers, it => cross_at(it, 5))

  var wall = Set.of(centers.flat_map(it => grid.cell_near(it).neighbors()).map(it => it.center()))
  for center in centers { _ = wall.swap_remove(center) }
  var rock = List<Point>()
  for center in wall { rock.append(cross_at(center, 5)) }
  tab.type("Year", "1726")
  (before, after) = (take_picture(tab, "{title} undug").colors_at(rock), dug.colors_at(rock))
  expect List.filled_by(rock.size, i => i).filter(i => before[i] != after[i]).map(i => rock[i])
    == []
}
