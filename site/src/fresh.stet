// The salt that was eaten in one year, and who came for it.
import ./record { Record }
import ./years

// The scoops are oldest first.
pub data Fresh { scoops: List<Int>, elephants: Int }

pub fn fresh_in(record: Record, year: Int) -> Fresh {
  scoops = List.filled_by(record.scoops.size, it => it).filter(it => record.scoops[it].year == year)
  elephants = List
    .filled_by(record.herd.members.size, it => it)
    .count(elephant => scoops.any(it => record.scoops[it].eater == elephant))

  Fresh { scoops, elephants }
}

pub fn Fresh.summary(self) -> Text {
  if @scoops.is_empty() { return "Nobody came this year" }
  "{@scoops.size.with_commas()} fresh, by {@elephants.with_noun("elephant", "elephants")}"
}

// The heights of the timeline's bars.
pub fn eaten_each_year(record: Record) -> List<Int> {
  List.filled_by(years.count, i => record.scoops.count(it => it.year == years.first + i))
}
