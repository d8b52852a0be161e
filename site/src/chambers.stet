// Gathers scoops into round chambers, which open off one main aisle.
import ./grid { Cell, Point }
import ./layout { Layout, Place, exit }
import ./record { Record }

// `sign` is where its title goes.
pub data Chamber { title: Text, center: Point, sign: Point }

// Its own aisle slants toward the exit, and joins the main one here.
fn Chamber.junction(self) -> Point { Point(@center.x - (@center.y - exit.y).abs(), exit.y) }

pub fn Chamber.aisle(self) -> List<Point> { [exit, @junction(), @center] }

// `homes` says which chamber each scoop belongs in.
pub fn fill(record: Record, chambers: [Chamber], homes: [Int]) -> Layout {
  claim result.hollow.cells.size == homes.size

  var cells = Map<Int, Cell>()
  for number, chamber in chambers {
    scoops = List.filled_by(homes.size, scoop => scoop).filter(scoop => homes[scoop] == number)
    share_out(record, scoops, chamber.center, edit cells)
  }

  Layout(List.filled_by(homes.size, scoop => {
    chamber = chambers[homes[scoop]]
    cell = cells.get(scoop) else panic("a scoop was left out of its chamber")
    Place { cell, via: [chamber.center, chamber.junction()] }
  }))
}

// Each elephant gets a wedge beside her relatives', and fills it from the middle outward. So a
// chamber grows with the years, and no scoop has to move to make room.
fn share_out(record: Record, scoops: [Int], center: Point, edit cells: Map<Int, Cell>) {
  clockwise = cells_round(center, scoops.size).sorted_by(cell => center.bearing_to(cell.center()))
  eaters = List.filled_by(record.herd.members.size, id => id)

  var used = 0
  for eater in eaters.sorted_by(id => Int(record.herd.members[id].family)) {
    hers = scoops.filter(scoop => record.scoops[scoop].eater == eater)
    wedge = clockwise[used..used + hers.size].sorted_by(cell => remoteness(center, cell))
    for i, scoop in hers { cells[scoop] = wedge[i] }
    used += hers.size
  }
}

fn cells_round(center: Point, count: Int) -> List<Cell> {
  middle = grid.cell_near(center)
  reach = grid.rounded(F64(count).sqrt() * 0.8) + 2

  var nearby = List<(F64, Cell)>()
  for row in middle.row - reach..=middle.row + reach {
    for column in middle.column - reach..=middle.column + reach {
      nearby.push((remoteness(center, Cell(column, row)), Cell(column, row)))
    }
  }

  nearby.sorted_by(it => it.0)[..count].map(it => it.1)
}

// Distance, bent so that a chamber is wider than it's tall, and a little lumpy.
fn remoteness(center: Point, cell: Cell) -> F64 {
  at = cell.center()
  turn = center.bearing_to(at) + F64(center.x)
  lumps = 1.0 + 0.04 * (3.0 * turn).sin() + 0.025 * (5.0 * turn).cos()
  (F64(at.x - center.x) / 1.5).hypot(F64(at.y - center.y)) * lumps
}
