// The ways that the same scoops can be laid out.
import ./cabin
import ./chambers { are_at_home, rooms_of }
import ./grouping { Grouping, gives_count }
import ./layout { Layout, follows_route }
import ./record { Record }

pub type Arrangement = cave | chambers(Grouping) | cabin

pub const all: List<Arrangement> = [
  :cave, :chambers(:family), :chambers(:drought), :chambers(:tusk), :cabin,
]

pub fn Arrangement.lay_out(self, record: Record) -> Layout {
  claim result.hollow.cells.size == record.scoops.size
  claim if self == :cave {
    every scoop in 0..record.scoops.size { follows_route(result.places[scoop], record, scoop) }
  }

  claim if self is :chambers(grouping) {
    homes = grouping.homes(record)
    are_at_home(result.hollow.cells, rooms_of(grouping.chambers(), homes), homes)
  }

  claim if self == :cabin {
    every scoop in 0..record.scoops.size {
      cabin.seat_of(record.herd, record.scoops[scoop].eater).holds(result.hollow.cells[scoop])
    }
  }

  match self {
    :cave => Layout.of_cave(record)
    :chambers(grouping) => chambers.fill(record, grouping.chambers(), grouping.homes(record))
    :cabin => cabin.fill(record)
  }
}

// In any year, the number on a chamber's sign is how many of that chamber's cells are hollow.
pub proof fn a_sign_gives_its_chambers_area(
  grouping: Grouping,
  record: Record,
  year: Int,
  number: Int,
) {
  require 0 <= number < grouping.chambers().size
  require Arrangement.chambers(grouping).lay_out(record) returns _
  require grouping.way_out_signs(record, year) returns _

  spec homes = grouping.homes(record)
  spec room = rooms_of(grouping.chambers(), homes)[number]
  spec cells = Arrangement.chambers(grouping).lay_out(record).hollow.cells
  spec area = cells[..record.eaten_by(year)].count(cell => room.has(cell))
  claim gives_count(grouping.way_out_signs(record, year)[number].detail, area)

  prove area == homes[..record.eaten_by(year)].count(it => it == number)
}
