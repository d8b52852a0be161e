// The chart is a honeycomb of equal cells, and one scoop of salt fills one cell. All of its
// geometry is in whole units, so that areas are exact.

pub const width = 2240
pub const height = 1200
pub const cell_width = 14
pub const row_height = 12

// A place on the chart, with y pointing down.
pub data Point { x: Int, y: Int }

pub fn Point.new(x: Int, y: Int) -> Point { Point { x, y } }

pub fn Point.distance_to(self, other: Point) -> F64 {
  (across, down) = (F64(other.x - @x), F64(other.y - @y))
  (across * across + down * down).sqrt()
}

// Bearings are in radians, clockwise from the right.
pub fn Point.bearing_to(self, other: Point) -> F64 { F64(other.y - @y).atan2(F64(other.x - @x)) }

pub fn Point.moved(self, bearing: F64, distance: F64) -> Point {
  Point(@x + rounded(bearing.cos() * distance), @y + rounded(bearing.sin() * distance))
}

// The position in `points` of the one that's closest to the target.
pub fn closest(points: [Point], target: Point) -> Int? {
  List.filled_by(points.size, i => i).min_by(i => points[i].distance_to(target))
}

pub fn rounded(number: F64) -> Int { number.round().to_int() else panic("not a finite number") }

// A cell's corners, measured from its center.
pub const corners: List<Point> = [
  Point(0, -8), Point(7, -4), Point(7, 4), Point(0, 8), Point(-7, 4), Point(-7, -4),
]

// Odd rows sit half a cell to the right.
pub data Cell { column: Int, row: Int }

pub fn Cell.new(column: Int, row: Int) -> Cell { Cell { column, row } }

pub fn Cell.center(self) -> Point {
  Point(@column * cell_width + indent(@row), @row * row_height)
}

fn indent(row: Int) -> Int {
  if row % 2 == 0 { 0 } else { cell_width / 2 }
}

// The closest cell of the closest row.
pub fn cell_near(point: Point) -> Cell {
  row = (point.y + row_height / 2).floor_div(row_height)
  Cell((point.x - indent(row) + cell_width / 2).floor_div(cell_width), row)
}

// Whether the two cells share a side.
pub fn Cell.touches(self, other: Cell) -> Bool {
  across = (@center().x - other.center().x).abs()
  down = (@row - other.row).abs()
  (down == 0 and across == cell_width) or (down == 1 and across == cell_width / 2)
}

pub fn Cell.neighbors(self) -> List<Cell> {
  left = if @row % 2 == 0 { @column - 1 } else { @column }
  [
    Cell(@column + 1, @row), Cell(left + 1, @row + 1), Cell(left, @row + 1),
    Cell(@column - 1, @row), Cell(left, @row - 1), Cell(left + 1, @row - 1),
  ]
}

// A route is proved to go through cells that touch, so `touches` mustn't reach any farther.
pub proof fn only_neighbors_touch(a: Cell, b: Cell) { claim a.touches(b) == a.neighbors().has(b) }

// The corners that the two cells share.
pub fn Cell.border_with(self, other: Cell) -> List<Point> {
  @outline().filter(corner => other.outline().has(corner))
}

fn Cell.outline(self) -> List<Point> {
  corners.map(it => Point(@center().x + it.x, @center().y + it.y))
}

// Whether all of cell a comes before all of cell b, going in the direction (x, y).
spec fn is_before(a: Cell, b: Cell, x: Int, y: Int) -> Bool {
  every p in corners {
    every q in corners {
      (a.center().x + p.x) * x + (a.center().y + p.y) * y
        <= (b.center().x + q.x) * x + (b.center().y + q.y) * y
    }
  }
}

// A straight line fits between any two cells, so their areas simply add up.
pub proof fn cells_never_overlap(a: Cell, b: Cell) {
  claim a == b
    or is_before(a, b, 1, 0)
    or is_before(b, a, 1, 0)
    or is_before(a, b, 4, 7)
    or is_before(b, a, 4, 7)
    or is_before(a, b, -4, 7)
    or is_before(b, a, -4, 7)
}
