// What the pass says of a line.
import ./lineage { Line, line_of }
import ./record { Record }

// Her own scoops, and then those of each pupil's line.
pub fn rows_of(record: Record, line: Line) -> List<Int> {
  own = line.scoops.count(it => record.scoops[it].eater == line.head)
  [own] + line.pupils.map(pupil => line_of(record, pupil, line.year).scoops.size)
}

pub fn heirs_text(record: Record, line: Line) -> Text {
  if ended_in(record, line) is some(year) { return "Her line ended in {year}" }
  if line.heirs.is_empty() { return "No heirs yet" }

  living = line.heirs.count(it => record.herd.members[it].is_alive_in(line.year))
  "{line.heirs.size.with_noun("heir", "heirs")}, {living} living"
}

// The last death, if the whole line died before its year.
fn ended_in(record: Record, line: Line) -> Int? {
  spec members = record.herd.members
  claim (result is none) == any id in 0..members.size {
    line.has(id) and (members[id].died else line.year) >= line.year
  }

  claim if result is some(year) {
    (any id in 0..members.size { line.has(id) and members[id].died == year })
      and every id in 0..members.size { not line.has(id) or (members[id].died else year) <= year }
  }

  var last = try record.herd.members[line.head].died
  for heir in line.heirs { last = max(last, try record.herd.members[heir].died) }
  if last < line.year { last } else { none }
}

pub fn share_text(hers: Int, all: Int) -> Text {
  share = percent(hers, all)
  rounded = if share == 0 { "under 1" } else { "{share}" }
  "Her line ate {hers.with_commas()} of {all.with_noun("scoop", "scoops")} ({rounded}%)"
}

// To the nearest whole number, with halves going up.
pub fn percent(part: Int, whole: Int) -> Int {
  require part >= 0 and whole > 0
  claim (2 * result - 1) * whole <= 200 * part < (2 * result + 1) * whole

  (200 * part + whole) / (2 * whole)
}
