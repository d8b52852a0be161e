// The seating plan. Each elephant has a seat, and her scoops fill it from the backrest forward.
import ./grid { Cell, Point }
import ./herd { Family, Herd }
import ./layout { Layout, Place, exit }
import ./mountain
import ./record { Record }

// A seat's size, in cells.
const seat_length = 6
const seat_width = 7

// A family sits one behind another. Rows count from 1.
pub data Seat { row: Int, family: Family }

pub fn seat_of(herd: Herd, elephant: Int) -> Seat {
  claim result.family == herd.members[elephant].family
  claim result.row == 1 + relatives_before(herd, elephant, result.family)

  family = herd.members[elephant].family
  Seat { row: herd.members[..=elephant].count(it => it.family == family), family }
}

pub fn seats_of(herd: Herd) -> List<Seat> {
  claim result.size == herd.members.size
  claim every elephant in 0..result.size { result[elephant] == seat_of(herd, elephant) }
  claim every b in 0..result.size {
    every a in 0..b { result[a] != result[b] }
  }

  prove every b in 0..herd.members.size {
    every a in 0..b {
      relatives_before(herd, a, herd.members[a].family)
        < relatives_before(herd, b, herd.members[a].family)
    }
  }

  List.filled_by(herd.members.size, elephant => seat_of(herd, elephant))
}

spec fn relatives_before(herd: Herd, elephant: Int, family: Family) -> Int {
  herd.members[..elephant].count(it => it.family == family)
}

pub fn Seat.label(self) -> Text { "{@row}{@family.seat}" }

// The top left cell. Families A to C are above the aisle, and D to F are below it.
pub fn Seat.corner(self) -> Cell {
  letter = Int(@family)
  from_aisle = if letter < 3 { 9 * letter - 27 } else { 9 * letter - 24 }
  Cell(26 + @row * (seat_length + 1), mountain.entrance.row + from_aisle)
}

pub spec fn Seat.holds(self, cell: Cell) -> Bool {
  0 <= cell.column - @corner().column < seat_length and 0 <= cell.row - @corner().row < seat_width
}

pub proof fn no_cell_is_in_two_seats(herd: Herd, a: Int, b: Int, cell: Cell) {
  require 0 <= a < b < herd.members.size
  claim not (seat_of(herd, a).holds(cell) and seat_of(herd, b).holds(cell))
}

fn Seat.place(self, nth: Int) -> Place {
  corner = @corner()
  cell = Cell(corner.column + seat_length - 1 - nth / seat_width, corner.row + nth % seat_width)
  legroom = corner.column * grid.cell_width
  Place { cell, via: [Point(legroom, cell.center().y), Point(legroom, exit.y)] }
}

// How many scoops a seat takes before it comes to this cell.
spec fn Seat.turn_of(self, cell: Cell) -> Int {
  (@corner().column + seat_length - 1 - cell.column) * seat_width + cell.row - @corner().row
}

pub fn fill(record: Record) -> Layout {
  claim result.hollow.cells.size == record.scoops.size
  claim every scoop in 0..record.scoops.size {
    seat_of(record.herd, record.scoops[scoop].eater).holds(result.hollow.cells[scoop])
  }

  Layout(places_of(record))
}

fn places_of(record: Record) -> List<Place> {
  claim result.size == record.scoops.size and result.all_distinct(it => it.cell)
  claim every scoop in 0..record.scoops.size {
    seat_of(record.herd, record.scoops[scoop].eater).holds(result[scoop].cell)
  }

  seats = seats_of(record.herd)
  var seated = List.filled(seats.size, 0), places = List<Place>()
  for id, scoop in record.scoops {
    invariant places.size == id and seated.size == seats.size
    invariant every elephant in 0..seats.size {
      seated[elephant] == record.scoops[..id].count(it => it.eater == elephant)
    }

    invariant every earlier in 0..id {
      eater = record.scoops[earlier].eater
      seats[eater].holds(places[earlier].cell)
        and seats[eater].turn_of(places[earlier].cell) < seated[eater]
    }

    invariant places.all_distinct(it => it.cell)

    prove seated[scoop.eater] < seat_length * seat_width
    place = seats[scoop.eater].place(seated[scoop.eater])
    prove seats[scoop.eater].holds(place.cell)
    prove seats[scoop.eater].turn_of(place.cell) == seated[scoop.eater]
    prove every earlier in 0..id { places[earlier].cell != place.cell }
    places.push(place)
    seated[scoop.eater] += 1
  }

  places
}
