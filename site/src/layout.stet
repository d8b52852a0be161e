// Where each scoop sits in one arrangement, and how it would walk from there to the exit.
import ./grid { Cell, Point }
import ./hollow { Hollow }
import ./mountain
import ./record { Record }
import ./route { route_from }

pub const exit = mountain.entrance.center()

// `via` has the corners that are passed between the cell and the exit.
pub data Place { cell: Cell, via: List<Point> }

pub type Layout { pub readonly hollow: Hollow, places: List<Place> }
  claim @hollow.cells == @places.map(it => it.cell)

// This takes a place for each scoop, in order. It panics sooner than put two scoops in one cell.
pub fn Layout.new(take places: List<Place>) -> Layout {
  claim result.hollow.cells == places.map(it => it.cell)

  var hollow = Hollow()
  for place in places {
    hollow.dig(place.cell) catch _ { panic("two scoops were given one cell") }
  }

  Layout { hollow, places }
}

pub fn Layout.of_cave(record: Record) -> Layout {
  claim result.hollow.cells == record.cave.cells

  Layout(List.filled_by(record.scoops.size, scoop => {
    steps = route_from(record, scoop).steps.filter(step => step != scoop and step != 0)
    Place {
      cell: record.cave.cells[scoop],
      via: steps.map(step => record.cave.cells[step].center()),
    }
  }))
}

pub fn Layout.center_of(self, scoop: Int) -> Point { @hollow.cells[scoop].center() }

// Where the first `count` scoops are drawn.
pub fn Layout.centers(self, count: Int) -> List<Point> {
  require 0 <= count <= @hollow.cells.size
  claim result == @hollow.cells[..count].map(it => it.center())
  claim every later in 0..count {
    every earlier in 0..later { result[earlier] != result[later] }
  }

  List.filled_by(count, scoop => @center_of(scoop))
}

pub fn Layout.way_out(self, scoop: Int) -> List<Point> {
  claim result.first() == @center_of(scoop) and result.last() == exit

  [@center_of(scoop)] + @places[scoop].via + [exit]
}
