// The ways that the same scoops can be laid out.
import ./cabin
import ./chambers
import ./grouping { Grouping }
import ./layout { Layout, follows_route }
import ./record { Record }

pub type Arrangement = cave | chambers(Grouping) | cabin

pub const all: List<Arrangement> = [
  :cave, :chambers(:family), :chambers(:drought), :chambers(:tusk), :cabin,
]

pub fn Arrangement.lay_out(self, record: Record) -> Layout {
  claim result.hollow.cells.size == record.scoops.size
  claim if self == :cave {
    every scoop in 0..record.scoops.size { follows_route(result.places[scoop], record, scoop) }
  }

  match self {
    :cave => Layout.of_cave(record)
    :chambers(grouping) => chambers.fill(record, grouping.chambers(), grouping.homes(record))
    :cabin => cabin.fill(record)
  }
}
