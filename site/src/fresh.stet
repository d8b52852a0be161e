// The salt that was eaten in one year, and who came for it.
import ./record { Record }
import ./years

// The scoops are oldest first.
pub data Fresh { scoops: List<Int>, elephants: Int }

pub fn fresh_in(record: Record, year: Int) -> Fresh {
  // A scoop is fresh just if it was eaten that year, and is listed once.
  claim result.scoops
    == range_list(0, record.scoops.size).filter(it => record.scoops[it].year == year)

  // An elephant counts once if she ate that year, however much.
  claim result.elephants == range_list(0, record.herd.members.size)
    .count(elephant => record.scoops.any(it => it.eater == elephant and it.year == year))

  // No sparkle is put on rock that hasn't been dug yet, and no salt is eaten by nobody.
  claim every scoop in result.scoops { 0 <= scoop < record.eaten_by(year) }
  claim (result.elephants == 0) == result.scoops.is_empty()

  var scoops = List<Int>(), came = List.filled(record.herd.members.size, false)
  for id, scoop in record.scoops {
    invariant if scoops.last() is some(last) { 0 <= last < id and came[record.scoops[last].eater] }
    invariant every elephant in 0..came.size {
      came[elephant] == record.scoops[..id].any(it => it.eater == elephant and it.year == year)
    }

    if scoop.year != year { continue }
    scoops.push(id)
    came[scoop.eater] = true
  }

  var elephants = 0
  for elephant in 0..came.size {
    invariant elephants >= 0 and every earlier in 0..elephant { not came[earlier] or elephants > 0 }

    if came[elephant] { elephants += 1 }
  }

  Fresh { scoops, elephants }
}

pub fn Fresh.summary(self) -> Text {
  if @scoops.is_empty() { return "Nobody came this year" }
  "{@scoops.size.with_commas()} fresh, by {@elephants.with_noun("elephant", "elephants")}"
}

// The heights of the timeline's bars.
pub fn eaten_each_year(record: Record) -> List<Int> {
  List.filled_by(years.count, i => record.scoops.count(it => it.year == years.first + i))
}

pub proof fn a_bar_is_as_tall_as_its_years_count(record: Record, year: Int) {
  require years.first <= year <= years.last
  require fresh_in(record, year) returns _ and eaten_each_year(record) returns _
  claim eaten_each_year(record)[year - years.first] == fresh_in(record, year).scoops.size
}
