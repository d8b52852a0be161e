// Where each scoop sits in one arrangement, and how it would walk from there to the exit.
import ./grid { Cell, Point }
import ./hollow { Hollow }
import ./mountain
import ./record { Record }
import ./route { route_from }

pub const exit = mountain.entrance.center()

// `via` has the corners that are passed between the cell and the exit.
pub data Place { cell: Cell, via: List<Point> }

pub type Layout { pub readonly hollow: Hollow, pub readonly places: List<Place> }
  claim @hollow.cells == @places.map(it => it.cell)

// This takes a place for each scoop, in order. Its callers have to prove that no two share a cell.
pub fn Layout.new(take places: List<Place>) -> Layout {
  proved require places.all_distinct(it => it.cell)
  claim result.hollow.cells == places.map(it => it.cell) and result.places == places

  var hollow = Hollow()
  for scoop, place in places {
    invariant hollow.cells == places[..scoop].map(it => it.cell)

    // So the panic below is never reached.
    prove hollow.scoop_at(place.cell) is none
    hollow.dig(place.cell) catch _ { panic("two scoops were given one cell") }
  }

  Layout { hollow, places }
}

pub fn Layout.of_cave(record: Record) -> Layout {
  claim result.hollow.cells == record.cave.cells
  claim every scoop in 0..record.scoops.size { follows_route(result.places[scoop], record, scoop) }

  Layout(List.filled_by(record.scoops.size, scoop => place_in_cave(record, scoop)))
}

// Whether the way out goes through the middle of each cell on the scoop's route, in order, and
// nowhere else.
pub spec fn follows_route(place: Place, record: Record, scoop: Int) -> Bool {
  (steps, cells) = (route_from(record, scoop).steps, record.cave.cells)
  place.cell == cells[steps[0]]
    and exit == cells[steps[steps.size - 1]].center()
    and place.via.size == max(steps.size - 2, 0)
    and every i in 0..place.via.size { place.via[i] == cells[steps[i + 1]].center() }
}

fn place_in_cave(record: Record, scoop: Int) -> Place {
  claim result.cell == record.cave.cells[scoop] and follows_route(result, record, scoop)

  steps = route_from(record, scoop).steps
  between = steps[1..max(steps.size - 1, 1)]
  Place { cell: record.cave.cells[scoop], via: between.map(it => record.cave.cells[it].center()) }
}

pub fn Layout.center_of(self, scoop: Int) -> Point { @hollow.cells[scoop].center() }

// Where the first `count` scoops are drawn.
pub fn Layout.centers(self, count: Int) -> List<Point> {
  require 0 <= count <= @hollow.cells.size
  claim result == @hollow.cells[..count].map(it => it.center())
  claim every later in 0..count {
    every earlier in 0..later { result[earlier] != result[later] }
  }

  List.filled_by(count, scoop => @center_of(scoop))
}

// The floor lights are drawn along this.
pub fn Layout.way_out(self, scoop: Int) -> List<Point> {
  claim result.first() == @center_of(scoop) and result.last() == exit
  claim result[1..result.size - 1] == @places[scoop].via

  [@center_of(scoop)] + @places[scoop].via + [exit]
}
