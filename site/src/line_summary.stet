// What the pass says of a line.
import ./lineage { Line, line_of, stems_from }
import ./percents { percent }
import ./record { Record }

spec fn ate_of_line(record: Record, scoop: Int, head: Int) -> Bool {
  record.scoops.get(scoop) is some(eaten) and stems_from(record.herd.members, eaten.eater, head)
}

// Her own scoops, and then those of each pupil's line.
pub fn rows_of(record: Record, line: Line) -> List<Int> {
  spec eaten = range_list(0, record.eaten_by(line.year))
  claim result[0] == line.scoops.count(it => record.scoops[it].eater == line.head)
  claim result[1..] == line.pupils.map(pupil => eaten.count(it => ate_of_line(record, it, pupil)))

  own = line.scoops.count(it => record.scoops[it].eater == line.head)
  [own] + line.pupils.map(pupil => line_of(record, pupil, line.year).scoops.size)
}

// No scoop of her line is left out of the rows, or counted in two.
pub proof fn the_rows_add_up(record: Record, head: Int, year: Int) {
  require 0 <= head < record.herd.members.size
  require line_of(record, head, year) returns _
  require rows_of(record, line_of(record, head, year)) returns _

  spec line = line_of(record, head, year)
  claim rows_of(record, line).sum() == line.scoops.size

  spec eaten = range_list(0, record.eaten_by(year))
  prove every scoop in eaten {
    Int(ate_of_line(record, scoop, head))
      == Int(record.scoops[scoop].eater == head)
        + line.pupils.count(it => ate_of_line(record, scoop, it))
  } by {
    has_one_row(record, line.pupils, head, year, record.scoops[scoop].eater)
  }

  sum_by_rows_or_columns(
    eaten,
    line.pupils,
    (scoop, pupil) => Int(ate_of_line(record, scoop, pupil)),
    scoop => line.pupils.count(it => ate_of_line(record, scoop, it)),
    pupil => eaten.count(it => ate_of_line(record, it, pupil)),
  )

  spec rows = rows_of(record, line)
  prove rows[0] == eaten.count(it => record.scoops[it].eater == head)
  prove rows[1..].sum()
    == eaten.sum(scoop => line.pupils.count(it => ate_of_line(record, scoop, it)))
  prove line.scoops.size == eaten.count(it => ate_of_line(record, it, head))
  prove line.scoops.size == rows[0] + rows[1..].sum()
}

// An heir stems from just one of the pupils, and anyone else from none.
proof fn has_one_row(record: Record, pupils: [Int], head: Int, year: Int, elephant: Int) {
  spec members = record.herd.members

  require 0 <= elephant < members.size and members[elephant].learned <= year
  require pupils == range_list(0, members.size)
    .filter(it => members[it].teacher == head and members[it].learned <= year)

  decreases elephant

  claim Int(stems_from(members, elephant, head))
    == Int(elephant == head) + pupils.count(it => stems_from(members, elephant, it))

  if members[elephant].teacher is some(teacher) {
    has_one_row(record, pupils, head, year, teacher)

    // She stems from whoever her teacher does, and from herself.
    count_differs_at(
      range_list(0, members.size),
      elephant,
      it => members.get(it) is some(calf)
        and calf.teacher == head
        and calf.learned <= year
        and stems_from(members, elephant, it),
      it => members.get(it) is some(calf)
        and calf.teacher == head
        and calf.learned <= year
        and stems_from(members, teacher, it),
    )
  }
}

pub fn heirs_text(record: Record, line: Line) -> Text {
  if ended_in(record, line) is some(year) { return "Her line ended in {year}" }
  if line.heirs.is_empty() { return "No heirs yet" }

  living = line.heirs.count(it => record.herd.members[it].is_alive_in(line.year))
  "{line.heirs.size.with_noun("heir", "heirs")}, {living} living"
}

// The last death, if the whole line died before its year.
fn ended_in(record: Record, line: Line) -> Int? {
  spec members = record.herd.members
  claim (result is none) == any id in 0..members.size {
    line.has(id) and (members[id].died else line.year) >= line.year
  }

  claim if result is some(year) {
    (any id in 0..members.size { line.has(id) and members[id].died == year })
      and every id in 0..members.size { not line.has(id) or (members[id].died else year) <= year }
  }

  var last = try record.herd.members[line.head].died
  for heir in line.heirs { last = max(last, try record.herd.members[heir].died) }
  if last < line.year { last } else { none }
}

pub fn share_text(hers: Int, all: Int) -> Text {
  share = percent(hers, all)
  rounded = if share == 0 { "under 1" } else { "{share}" }
  "Her line ate {hers.with_commas()} of {all.with_noun("scoop", "scoops")} ({rounded}%)"
}
