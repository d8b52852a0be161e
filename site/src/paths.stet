// Writes the `d` attributes of SVG paths.
import ./grid { Point }

// The rest of a cell's outline, from its first corner.
const sides = List
  .filled_by(grid.corners.size - 1, i => {
    (from, to) = (grid.corners[i], grid.corners[i + 1])
    "l{to.x - from.x} {to.y - from.y}"
  })
  .join("")

// One cell-sized hexagon round each center.
pub fn hexagons(centers: [Point]) -> Text {
  first = grid.corners[0]
  centers.map(it => "M{it.x + first.x} {it.y + first.y}{sides}z").join("")
}

// A star whose four points are `reach` from its center.
pub fn sparkle(center: Point, reach: Int) -> Text {
  waist = reach / 4
  corners: List<(Int, Int)> = [
    (0, -reach), (waist, -waist), (reach, 0), (waist, waist),
    (0, reach), (-waist, waist), (-reach, 0), (-waist, -waist),
  ]

  line(corners.map(((across, down)) => Point(center.x + across, center.y + down))) + "z"
}

pub fn line(points: [Point]) -> Text {
  if points.is_empty() { return "" }
  "M" + points.map(it => "{it.x} {it.y}").join("L")
}

expect hexagons([Point(10, 20)]) == "M10 12l7 4l0 8l-7 4l-7 -4l0 -8z"
expect sparkle(Point(10, 20), 8) == "M10 12L12 18L18 20L12 22L10 28L8 22L2 20L8 18z"
expect line([Point(1, 2), Point(3, 4)]) == "M1 2L3 4" and line([]) == ""
