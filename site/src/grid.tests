test "a cell's hexagon has just its share of the chart, so cells leave no gaps" {
  var twice_area = 0
  for i, corner in corners {
    next = corners[(i + 1) % corners.size]
    twice_area += corner.x * next.y - next.x * corner.y
  }

  expect twice_area == 2 * cell_width * row_height
}

test "a cell is found again from its center" (column: i8, row: i8) {
  expect cell_near(Cell(column, row).center()) == Cell(column, row)
}

test "a cell has six different neighbors, and touches each" (column: i8, row: i8) {
  cell = Cell(column, row)
  expect Set.of(cell.neighbors()).size == 6
  expect cell.neighbors().all(other => cell.touches(other))
  expect not cell.touches(cell) and not cell.touches(Cell(column, Int(row) + 2))
}

expect Point(1, 1).moved(Point(0, 0).bearing_to(Point(3, -4)), 10.0) == Point(7, -7)
