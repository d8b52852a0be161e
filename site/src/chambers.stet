// Gathers scoops into round chambers, which open off one main aisle.
import ./grid { Cell, Point }
import ./layout { Layout, Place, exit }
import ./record { Record }

// `sign` is where its title goes.
pub data Chamber { title: Text, center: Point, sign: Point }

// Its own aisle slants toward the exit, and joins the main one here.
fn Chamber.junction(self) -> Point { Point(@center.x - (@center.y - exit.y).abs(), exit.y) }

pub fn Chamber.aisle(self) -> List<Point> { [exit, @junction(), @center] }

// `homes` says which chamber each scoop belongs in.
pub fn fill(record: Record, chambers: [Chamber], homes: [Int]) -> Layout {
  claim result.hollow.cells.size == homes.size

  // Each scoop is in its own chamber's room, and leaves by that chamber's aisle.
  claim are_at_home(result.hollow.cells, rooms_of(chambers, homes), homes)
  claim every scoop in 0..homes.size {
    result.places[scoop].via == [chambers[homes[scoop]].center, chambers[homes[scoop]].junction()]
  }

  rooms = rooms_of(chambers, homes)
  queues = List.filled_by(chambers.size, number => {
    scoops = List.filled_by(homes.size, scoop => scoop).filter(scoop => homes[scoop] == number)
    share_out(record, scoops, chambers[number].center, rooms[number])
  })

  prove every number in 0..rooms.size { is_permutation(queues[number], rooms[number]) }

  cells = deal(queues, homes)
  Layout(List.filled_by(homes.size, scoop => {
    chamber = chambers[homes[scoop]]
    Place { cell: cells[scoop], via: [chamber.center, chamber.junction()] }
  }))
}

// Whether each scoop's cell is in its own room, and in no other.
pub spec fn are_at_home(cells: [Cell], rooms: [List<Cell>], homes: [Int]) -> Bool {
  cells.size == homes.size and every scoop in 0..homes.size {
    every number in 0..rooms.size { rooms[number].has(cells[scoop]) == (homes[scoop] == number) }
  }
}

// No cell is in two rooms, or twice in one.
pub spec fn are_separate(rooms: [List<Cell>]) -> Bool {
  every later in 0..rooms.size {
    rooms[later].all_distinct(it => it) and every earlier in 0..later {
      every cell in rooms[later] { not rooms[earlier].has(cell) }
    }
  }
}

// The cells that each chamber takes up once all its scoops are in.
pub fn rooms_of(chambers: [Chamber], homes: [Int]) -> List<List<Cell>> {
  claim result.size == chambers.size and are_separate(result)
  claim every number in 0..result.size { result[number].size == homes.count(it => it == number) }

  var rooms = List<List<Cell>>(), taken = Set<Cell>()
  for number, chamber in chambers {
    invariant rooms.size == number and are_separate(rooms)
    invariant every room in rooms {
      every cell in room { taken.has(cell) }
    }

    rooms.push(take_room(chamber.center, homes.count(it => it == number), edit taken))
  }

  rooms
}

// The free cells that are closest to the center. A chamber that meets another grows round it.
fn take_room(center: Point, count: Size, edit taken: Set<Cell>) -> List<Cell> {
  claim result.size == count and result.all_distinct(it => it)
  claim every cell in result { taken.has(cell) and not (old taken).has(cell) }
  claim every cell in old taken { taken.has(cell) }

  var room = List<Cell>(), reach = grid.rounded(F64(count).sqrt() * 0.8) + 2
  while room.size < count {
    for cell in cells_round(center, reach) {
      invariant room.size <= count and room.all_distinct(it => it)
      invariant every mine in room { taken.has(mine) and not (old taken).has(mine) }
      invariant every other in old taken { taken.has(other) }

      if room.size == count { break }
      if taken.add(cell) { room.push(cell) }
    }

    reach *= 2
  }

  room
}

// Gives a cell for each of the scoops, in their order. Each elephant gets a wedge beside her
// relatives', and fills it from the middle outward. So a chamber grows with the years, and no scoop
// has to move to make room.
fn share_out(record: Record, scoops: [Int], center: Point, room: [Cell]) -> List<Cell> {
  claim is_permutation(result, room)

  var cells = room.sorted_by(cell => center.bearing_to(cell.center())), owners = List<Int>()
  eaters = List.filled_by(record.herd.members.size, id => id)
  for eater in eaters.sorted_by(id => Int(record.herd.members[id].family)) {
    invariant is_permutation(cells, room)

    hers = scoops.filter(scoop => record.scoops[scoop].eater == eater)
    cells[owners.size..owners.size + hers.size].sort_by(cell => remoteness(center, cell))
    owners.append(hers)
  }

  shares = List.filled_by(cells.size, i => (owners[i], cells[i]))
  shares.sorted_by(it => it.0).map(it => it.1)
}

// Each scoop takes the next cell in its own chamber's queue.
fn deal(queues: [List<Cell>], homes: [Int]) -> List<Cell> {
  proved require are_separate(queues)
  claim result.size == homes.size and result.all_distinct(it => it)
  claim every scoop in 0..homes.size {
    0 <= homes[scoop] < queues.size and queues[homes[scoop]].has(result[scoop])
  }

  var dealt = List.filled(queues.size, 0), cells = List<Cell>()
  for scoop, home in homes {
    invariant cells.size == scoop and dealt.size == queues.size and cells.all_distinct(it => it)
    invariant every done in 0..scoop {
      0 <= homes[done] < queues.size and queues[homes[done]][..dealt[homes[done]]].has(cells[done])
    }

    cell = queues[home][dealt[home]]
    cells.push(cell)
    dealt[home] += 1
  }

  cells
}

// The cells that are within `reach` rows and columns of the center, closest first.
fn cells_round(center: Point, reach: Int) -> List<Cell> {
  middle = grid.cell_near(center)

  var nearby = List<(F64, Cell)>()
  for row in middle.row - reach..=middle.row + reach {
    for column in middle.column - reach..=middle.column + reach {
      nearby.push((remoteness(center, Cell(column, row)), Cell(column, row)))
    }
  }

  nearby.sorted_by(it => it.0).map(it => it.1)
}

// Distance, bent so that a chamber is wider than it's tall, and a little lumpy.
fn remoteness(center: Point, cell: Cell) -> F64 {
  at = cell.center()
  turn = center.bearing_to(at) + F64(center.x)
  lumps = 1.0 + 0.04 * (3.0 * turn).sin() + 0.025 * (5.0 * turn).cos()
  (F64(at.x - center.x) / 1.5).hypot(F64(at.y - center.y)) * lumps
}
