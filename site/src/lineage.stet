// What came of an elephant's lesson: her pupils, their pupils and so on, and the salt that they
// ate.
import ./herd { Elephant }
import ./record { Record }
import ./route { route_from }

// An elephant and her heirs, as they stood at the end of a year.
pub data Line {
  head: Int,
  year: Int,
  // These are both in the order that they were taught.
  pupils: List<Int>,
  heirs: List<Int>,
  // The scoops that she and her heirs had eaten, oldest first.
  scoops: List<Int>,
}

// Whether she's `head`, or was taught by her, or by a pupil of hers, and so on, in any year.
pub spec fn stems_from(members: [Elephant], elephant: Int, head: Int) -> Bool {
  decreases max(elephant, 0)
  claim if result { head <= elephant }

  if elephant == head { return true }
  if not (0 <= elephant < members.size) { return false }
  teacher = members[elephant].teacher else return false
  0 <= teacher < elephant and stems_from(members, teacher, head)
}

pub fn line_of(record: Record, head: Int, year: Int) -> Line {
  require 0 <= head < record.herd.members.size

  spec members = record.herd.members
  claim result.head == head and result.year == year
  claim result.pupils == range_list(0, members.size)
    .filter(it => members[it].teacher == head and members[it].learned <= year)

  claim result.heirs == range_list(0, members.size)
    .filter(it => it != head and stems_from(members, it, head) and members[it].learned <= year)

  claim result.scoops == range_list(0, record.eaten_by(year))
    .filter(it => stems_from(members, record.scoops[it].eater, head))

  claim every scoop in 0..record.eaten_by(year) {
    result.has(record.scoops[scoop].eater) == stems_from(members, record.scoops[scoop].eater, head)
  }

  // A teacher comes before her pupils, so one pass finds them all.
  var pupils = List<Int>(), heirs = List<Int>()
  for id, calf in record.herd.members {
    invariant heirs == range_list(0, id)
      .filter(it => it != head and stems_from(members, it, head) and members[it].learned <= year)

    invariant every other: Int {
      heirs.has(other)
        == (0 <= other < id
          and other != head
          and stems_from(members, other, head)
          and members[other].learned <= year)
    }

    teacher = calf.teacher else continue
    if calf.learned > year { continue }
    if teacher == head { pupils.push(id) }
    if teacher == head or heirs.has(teacher) { heirs.push(id) }
  }

  prove every scoop in 0..record.eaten_by(year) {
    eater = record.scoops[scoop].eater
    (eater == head or heirs.has(eater)) == stems_from(members, eater, head)
  }

  var scoops = List<Int>()
  for scoop in 0..record.eaten_by(year) {
    eater = record.scoops[scoop].eater
    if eater == head or heirs.has(eater) { scoops.push(scoop) }
  }

  Line { head, year, pupils, heirs, scoops }
}

pub fn Line.has(self, elephant: Int) -> Bool { elephant == @head or @heirs.has(elephant) }

// How many of her line's scoops are in each pile. `piles` gives the pile of every scoop in the
// record.
pub fn Line.tally(self, piles: [Int], count: Size) -> List<Int> {
  claim result.size == count and result.sum() == @scoops.size
  claim every pile in 0..count { result[pile] == @scoops.count(it => piles[it] == pile) }

  var totals = List.filled(count, 0)
  for scoop in @scoops { totals[piles[scoop]] += 1 }
  totals
}

// The chart keeps a scoop bright if the line has its eater. This says what that means in the cave.
pub proof fn bright_just_if_the_way_out_passes_her_salt(
  record: Record,
  head: Int,
  year: Int,
  scoop: Int,
) {
  require 0 <= head < record.herd.members.size and 0 <= scoop < record.eaten_by(year)
  require line_of(record, head, year) returns _ and route_from(record, scoop) returns _

  spec line = line_of(record, head, year)
  spec passes = any step in route_from(record, scoop).steps { record.scoops[step].eater == head }
  claim line.has(record.scoops[scoop].eater) == passes and line.scoops.has(scoop) == passes

  spec chain = route_from(record, scoop).stops.map(it => record.scoops[it].eater)
  teachers_are_all_she_stems_from(record.herd.members, chain, head)
  prove chain.has(head) == passes
  prove stems_from(record.herd.members, record.scoops[scoop].eater, head) == passes
  prove range_list(0, record.eaten_by(year))[scoop] == scoop
}

// `chain` is an elephant, her teacher, and so on back to the first.
proof fn teachers_are_all_she_stems_from(members: [Elephant], chain: [Int], head: Int) {
  require chain.last() == 0 and 0 <= head
  require every i in 1..chain.size {
    chain[i] < chain[i - 1] < members.size
      and 0 <= chain[i]
      and members[chain[i - 1]].teacher == chain[i]
  }

  claim stems_from(members, chain[0], head) == chain.has(head)

  if chain.size > 1 { teachers_are_all_she_stems_from(members, chain[1..], head) }
}
