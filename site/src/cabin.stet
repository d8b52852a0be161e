// The seating plan. Each elephant has a seat, and her scoops fill it from the backrest forward.
import ./grid { Cell, Point }
import ./herd { Family, Herd }
import ./layout { Layout, Place, exit }
import ./mountain
import ./record { Record }

// A seat's size, in cells.
const seat_length = 6
const seat_width = 7

// A family sits one behind another. Rows count from 1.
pub data Seat { row: Int, family: Family }

pub fn seat_of(herd: Herd, elephant: Int) -> Seat {
  family = herd.members[elephant].family
  Seat { row: herd.members[..=elephant].count(it => it.family == family), family }
}

pub fn Seat.label(self) -> Text { "{@row}{@family.seat}" }

// The top left cell. Families A to C are above the aisle, and D to F are below it.
pub fn Seat.corner(self) -> Cell {
  letter = Int(@family)
  from_aisle = if letter < 3 { 9 * letter - 27 } else { 9 * letter - 24 }
  Cell(26 + @row * (seat_length + 1), mountain.entrance.row + from_aisle)
}

fn Seat.place(self, nth: Int) -> Place {
  corner = @corner()
  cell = Cell(corner.column + seat_length - 1 - nth / seat_width, corner.row + nth % seat_width)
  legroom = corner.column * grid.cell_width
  Place { cell, via: [Point(legroom, cell.center().y), Point(legroom, exit.y)] }
}

pub fn fill(record: Record) -> Layout {
  claim result.hollow.cells.size == record.scoops.size

  seats = List.filled_by(record.herd.members.size, elephant => seat_of(record.herd, elephant))
  var seated = List.filled(seats.size, 0), places = List<Place>()
  for scoop in record.scoops {
    places.push(seats[scoop.eater].place(seated[scoop.eater]))
    seated[scoop.eater] += 1
  }

  Layout(places)
}
