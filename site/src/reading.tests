// Reads the chart back out of the page, without any of the code that drew it.
import test_tabs { BrowserTab, css }
import ./grid { Point }
import ./invention { invented }

pub data Shape { center: Point, area: Int }

pub fn point_of(text: Str) -> Point {
  numbers = text.split(' ').list().map(it => it.to_int() else panic("not a number"))
  Point(numbers[0], numbers[1])
}

// Reads a polygon such as "1 2l3 4l5 6z".
fn shape_of(text: Str) -> Shape {
  var corners = List<Point>(), pen = Point(0, 0), twice_area = 0
  for step in text.replace("z", "").split('l').list().map(point_of) {
    pen = Point(pen.x + step.x, pen.y + step.y)
    corners.push(pen)
  }

  for i, corner in corners {
    next = corners[(i + 1) % corners.size]
    twice_area += corner.x * next.y - next.x * corner.y
  }

  center = Point(corners.sum(it => it.x) / corners.size, corners.sum(it => it.y) / corners.size)
  Shape { center, area: twice_area / 2 }
}

pub fn salt_of(tab: BrowserTab, elephant: Int) -> List<Shape> {
  path = tab.attribute(css("#salt-{elephant}"), "d") else panic("she has no path")
  path.split('M').list()[1..].map(shape_of)
}

pub fn all_salt(tab: BrowserTab) -> List<Shape> {
  var shapes = List<Shape>()
  for elephant in 0..invented.herd.members.size { shapes.append(salt_of(tab, elephant)) }
  shapes
}

// Where each scoop on show is drawn, by its number. An elephant's are drawn oldest first.
pub fn scoop_centers(tab: BrowserTab) -> List<Point> {
  var salt = List<List<Shape>>(), centers = List<Point>()
  for elephant in 0..invented.herd.members.size { salt.push(salt_of(tab, elephant).reversed()) }
  for scoop in invented.scoops {
    shape = salt[scoop.eater].pop() else break
    centers.push(shape.center)
  }

  centers
}

// The area that the salt covers, in cells. Shapes that are off the honeycomb, off the chart or on
// top of another add nothing.
pub fn hollowed_cells(tab: BrowserTab) -> F64 {
  var areas = Map<Point, Int>()
  for shape in all_salt(tab) {
    Point { x, y } = shape.center
    is_on_honeycomb = y % 12 == 0 and x % 14 == y / 12 % 2 * 7
    if is_on_honeycomb and 7 <= x <= 2233 and 8 <= y <= 1192 { areas[shape.center] = shape.area }
  }

  F64(areas.values().sum()) / 168.0
}

// The corners of each line in a path.
pub fn lines_of(tab: BrowserTab, selector: Str) -> List<List<Point>> {
  path = tab.attribute(css(selector), "d") else panic("there's no such path")
  path.split('M').list()[1..].map(line => line.split('L').list().map(point_of))
}

// The dot that a name tag's line leads to. Tags count from 1.
pub fn stop_center(tab: BrowserTab, number: Int) -> Point {
  dot = css("#stop-{number}")
  point_of("{tab.attribute(dot, "cx") else ""} {tab.attribute(dot, "cy") else ""}")
}

pub fn ring_center(tab: BrowserTab) -> Point {
  transform = tab.attribute(css("#followed"), "transform") else panic("the ring has no place")
  point_of(transform.replace("translate(", "").replace(")", ""))
}

pub fn point_on_chart(tab: BrowserTab, point: Point) {
  tab.point_at(css("#chart"), F64(point.x), F64(point.y))
}

pub fn click_on_chart(tab: BrowserTab, point: Point) {
  point_on_chart(tab, point)
  tab.pointer_down()
  tab.pointer_up()
}

// As in "Scoop 2,175" and "Following".
pub fn pass_heading(tab: BrowserTab) -> List<Text> { tab.texts(css(".ticket h2 span")) }

// The rows of "Whom she taught", as in "Brenda forked 1932 84".
pub fn pass_rows(tab: BrowserTab) -> List<Text> {
  List.filled_by(tab.count(css(".pupils li")), i => {
    row = ".pupils li:nth-child({i + 1})"
    marks = List.filled(tab.count(css("{row} .name svg")), Text("forked"))
    (tab.texts(css("{row} .name")) + marks + tab.texts(css("{row} :is(.dates, .count)"))).join(" ")
  })
}

// The numbers of the scoops on show that aren't darkened, counting from 0.
pub fn bright_scoops(tab: BrowserTab) -> List<Int> {
  var bright = List<Int>()
  for elephant, hers in invented.scoops_by_eater() {
    if tab.count(css("#salt-{elephant}.darkened")) > 0 { continue }
    bright.extend(
      hers[..(tab.attribute(css("#salt-{elephant}"), "d") else "").bytes.count(it => it == 'M')]
    )
  }

  bright.sorted()
}

// The heights of one of the timeline's sets of bars, by year.
pub fn bars_of(tab: BrowserTab, selector: Str) -> Map<Int, Int> {
  path = tab.attribute(css(".bars {selector}"), "d") else panic("there are no such bars")
  var heights = Map<Int, Int>()
  for bar in path.split('M').list()[1..] {
    Point { x, y } = point_of(bar.replace(" 0v-", " ").replace("h1V0z", ""))
    if heights.has(x) { panic("a year has two bars") }
    heights[x] = y
  }

  heights
}

// The drawn cells that are joined to the one that's closest to the sign.
pub fn chamber_by(sign: Point, drawn: [Point]) -> Set<Point> {
  var rest = Set.of(drawn), chamber = Set<Point>()
  var edge: List<Point> = [drawn.min_by(it => it.distance_to(sign)) else sign]
  while edge.pop() is some(here) {
    if not rest.swap_remove(here) { continue }
    _ = chamber.add(here)
    edge.append(grid.cell_near(here).neighbors().map(it => it.center()))
  }

  chamber
}

pub fn sign_centers(tab: BrowserTab) -> List<Point> {
  List.filled_by(tab.count(css(".sign")), i => {
    transform = tab.attribute(css(".sign:nth-of-type({i + 1})"), "transform") else ""
    point_of(transform.replace("translate(", "").cut(')').0)
  })
}

// The eight corners of each sparkle.
pub fn sparkles_on(tab: BrowserTab) -> List<List<Point>> {
  List.filled_by(tab.count(css(".sparkle")), i => {
    path = tab.attribute(css(".sparkle:nth-child({i + 1})"), "d") else panic("it has no path")
    path.replace("M", "").replace("z", "").split('L').list().map(point_of)
  })
}

pub fn sparkle_centers(tab: BrowserTab) -> List<Point> {
  sparkles_on(tab).map(corners => Point(corners.sum(it => it.x) / 8, corners.sum(it => it.y) / 8))
}
