// What came of an elephant's lesson: her pupils, their pupils and so on, and the salt that they
// ate.
import ./herd { Elephant }
import ./record { Record }

// An elephant and her heirs, as they stood at the end of a year.
pub data Line {
  head: Int,
  year: Int,
  // These are both in the order that they were taught.
  pupils: List<Int>,
  heirs: List<Int>,
  // The scoops that she and her heirs had eaten, oldest first.
  scoops: List<Int>,
}

// Whether `head` taught her, or taught her teacher, and so on, in any year.
spec fn descends(members: [Elephant], elephant: Int, head: Int) -> Bool {
  if not (0 <= elephant < members.size) { return false }
  teacher = members[elephant].teacher else return false
  teacher < elephant and (teacher == head or descends(members, teacher, head))
}

pub fn line_of(record: Record, head: Int, year: Int) -> Line {
  require 0 <= head < record.herd.members.size

  spec members = record.herd.members
  claim result.head == head and result.year == year
  claim result.pupils == range_list(0, members.size)
    .filter(it => members[it].teacher == head and members[it].learned <= year)

  claim result.heirs == range_list(0, members.size)
    .filter(it => descends(members, it, head) and members[it].learned <= year)

  claim result.scoops
    == range_list(0, record.eaten_by(year)).filter(it => result.has(record.scoops[it].eater))

  // A teacher comes before her pupils, so one pass finds them all.
  var pupils = List<Int>(), heirs = List<Int>()
  for id, calf in record.herd.members {
    teacher = calf.teacher else continue
    if calf.learned > year { continue }
    if teacher == head { pupils.push(id) }
    if teacher == head or heirs.has(teacher) { heirs.push(id) }
  }

  var scoops = List<Int>()
  for scoop in 0..record.eaten_by(year) {
    eater = record.scoops[scoop].eater
    if eater == head or heirs.has(eater) { scoops.push(scoop) }
  }

  Line { head, year, pupils, heirs, scoops }
}

pub fn Line.has(self, elephant: Int) -> Bool { elephant == @head or @heirs.has(elephant) }

// How many of her line's scoops are in each pile. `piles` gives the pile of every scoop in the
// record.
pub fn Line.tally(self, piles: [Int], count: Size) -> List<Int> {
  claim result.size == count and result.sum() == @scoops.size
  claim every pile in 0..count { result[pile] == @scoops.count(it => piles[it] == pile) }

  var totals = List.filled(count, 0)
  for scoop in @scoops { totals[piles[scoop]] += 1 }
  totals
}
