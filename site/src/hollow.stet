// The space that scoops take up. The cave is a Hollow, and so is every other arrangement.
import ./grid { Cell }

// Scoops are numbered from 0 in the order that they were eaten, and scoop n is in `cells[n]`.
pub type Hollow { pub readonly cells: List<Cell>, scoop_by_cell: Map<Cell, Int> }
  // There are as many hollow cells as scoops, and each scoop has its own.
  claim @scoop_by_cell.size == @cells.size
  claim every scoop in 0..@cells.size { @scoop_by_cell.get(@cells[scoop]) == scoop }
  claim every cell, _ in @scoop_by_cell { @cells.has(cell) }

pub data AlreadyHollow { cell: Cell }

pub fn Hollow.new() -> Hollow { Hollow { cells: [], scoop_by_cell: Map() } }

pub fn Hollow.scoop_at(self, cell: Cell) -> Int? { @scoop_by_cell.get(cell) }

// Gives the next scoop a cell.
pub fn Hollow.dig(edit self, cell: Cell) {
  claim fails == (old @scoop_at(cell) is not none)
  claim if fails { identical(self, old self) } else { @cells == old @cells + [cell] }

  if @scoop_by_cell.has(cell) { fail AlreadyHollow { cell } }
  @scoop_by_cell[cell] = @cells.size
  @cells.push(cell)
}

pub proof fn no_scoop_hides_another(hollow: Hollow, a: Size, b: Size) {
  claim if a < b < hollow.cells.size { hollow.cells[a] != hollow.cells[b] }
}

test "the same salt can't be eaten twice" {
  var hollow = Hollow()
  hollow.dig(Cell(3, 4))
  hollow.dig(Cell(4, 3))
  expect hollow.dig(Cell(3, 4)) fails AlreadyHollow { .. }
  expect hollow.cells == [Cell(3, 4), Cell(4, 3)]
  expect hollow.scoop_at(Cell(4, 3)) == 1 and hollow.scoop_at(Cell(4, 4)) is none
}
