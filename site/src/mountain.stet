// The shape of the mountain, in cross-section.
import ./grid { Cell, Point }

// The first scoop, at the foot of the cliff.
pub const entrance = Cell(14, 54)

// From left to right, beginning with the ground outside.
pub const skyline: List<Point> = [
  Point(0, 676), Point(189, 676), Point(190, 590), Point(204, 540), Point(232, 450),
  Point(296, 372), Point(372, 340), Point(450, 252), Point(560, 212), Point(640, 140),
  Point(790, 104), Point(900, 50), Point(1010, 30), Point(1100, 56), Point(1190, 34),
  Point(1320, 58), Point(1450, 100), Point(1620, 116), Point(1790, 172), Point(1950, 192),
  Point(2100, 252), Point(2240, 280),
]

// No scoop's center is closer than this to the sky above it, or to the edge of the chart.
const crust = 36

pub fn has_salt_at(point: Point) -> Bool {
  if not (entrance.center().x <= point.x <= grid.width - crust) { return false }

  // The floor slopes down from the entrance, so that nobody digs under the doorstep.
  floor = min(entrance.center().y + 24 + 2 * (point.x - entrance.center().x), grid.height - crust)
  surface_at(point.x) + crust <= point.y <= floor
}

fn surface_at(x: Int) -> Int {
  next = skyline.partition_point(it => it.x <= x)
  (left, right) = (skyline[next - 1], skyline[next])
  left.y + (right.y - left.y) * (x - left.x) / (right.x - left.x)
}

expect has_salt_at(entrance.center()) and has_salt_at(Point(1010, 66))
expect not has_salt_at(Point(1010, 65)) and not has_salt_at(Point(100, 900))
expect not has_salt_at(Point(2240, 900)) and not has_salt_at(Point(1000, 1200))
