// Ties each elephant's habit to the shape of the cave. What she set out to do isn't enough, since a
// side wall at the end of a tunnel only makes a fork if somebody else digs straight on.
import ./herd { Elephant, Habit }
import ./record { Record, Scoop }

// How many steps a scoop is from the entrance.
spec fn depth(scoops: [Scoop], id: Int) -> Int {
  claim result >= 0
  decreases max(id, 0)

  from = scoops.get(id)?.from else return 0
  if 0 <= from < id { depth(scoops, from) + 1 } else { 0 }
}

// Whether her salt begins where her teacher's ends, and goes deeper.
spec fn lengthens(scoops: [Scoop], calf: Int, teacher: Int) -> Bool {
  begins_at_end = every hers in 0..scoops.size {
    scoops[hers].eater != calf or ends_by(scoops, teacher, depth(scoops, hers))
  }

  begins_at_end and any hers in 0..scoops.size {
    scoops[hers].eater == calf and ends_by(scoops, teacher, depth(scoops, hers) - 1)
  }
}

spec fn ends_by(scoops: [Scoop], elephant: Int, limit: Int) -> Bool {
  every id in 0..scoops.size { scoops[id].eater != elephant or depth(scoops, id) <= limit }
}

// A calf who followed made her teacher's tunnel longer, and is the only one who gets the credit. A
// calf who forked didn't, or else another pupil carried that tunnel on beside her.
pub spec fn fit_the_cave(habits: [Habit], members: [Elephant], scoops: [Scoop]) -> Bool {
  habits.size == members.size and every calf in 0..members.size {
    has_rival = any other in 0..members.size {
      other != calf
        and members[other].teacher == members[calf].teacher
        and habits[other] == :followed
    }

    if members[calf].teacher is some(teacher) {
      habits[calf]
        == if lengthens(scoops, calf, teacher) and not has_rival {
          Habit.followed
        } else {
          Habit.forked
        }
    } else {
      habits[calf] == :found
    }
  }
}

// Gives each elephant the habit that her digging bears out.
pub fn settle(edit record: Record) {
  claim fit_the_cave(record.herd.members.map(it => it.habit), record.herd.members, record.scoops)
  claim record.scoops == old record.scoops

  record.set_habits(habits_in(record))
}

fn habits_in(record: Record) -> List<Habit> {
  claim fit_the_cave(result, record.herd.members, record.scoops)

  (members, survey) = (record.herd.members, Survey(record))
  successors = List.filled_by(members.size, teacher => survey.successor_of(members, teacher))
  List.filled_by(members.size, calf => match members[calf].teacher {
    none => Habit.found
    some(teacher) => if successors[teacher] == calf { Habit.followed } else { Habit.forked }
  })
}

// The scoops, with each one's depth worked out.
type Survey { scoops: List<Scoop>, depths: List<Int> }
  claim @depths.size == @scoops.size
  claim every id in 0..@scoops.size { @depths[id] == depth(@scoops, id) }

fn Survey.new(record: Record) -> Survey {
  claim result.scoops == record.scoops

  var depths = List<Int>()
  for id, scoop in record.scoops {
    invariant depths.size == id
      and every done in 0..id { depths[done] == depth(record.scoops, done) }

    depths.push(if scoop.from is some(from) { depths[from] + 1 } else { 0 })
  }

  Survey { scoops: record.scoops, depths }
}

// The pupil who carried her tunnel on. If several dug from its end, it's the one who meant to.
fn Survey.successor_of(self, members: [Elephant], teacher: Int) -> Int? {
  claim if result is some(successor) {
    0 <= successor < members.size
      and members[successor].teacher == teacher
      and lengthens(@scoops, successor, teacher)
  } else {
    every calf in 0..members.size {
      members[calf].teacher != teacher or not lengthens(@scoops, calf, teacher)
    }
  }

  var successor: Int? = none
  for id, calf in members {
    if calf.teacher != teacher or not @digs_on(id, teacher) { continue }
    if successor is none or calf.habit == :followed { successor = id }
  }

  successor
}

fn Survey.digs_on(self, calf: Int, teacher: Int) -> Bool {
  claim result == lengthens(@scoops, calf, teacher)

  var end = -1
  for id, scoop in @scoops {
    invariant every done in 0..id { @scoops[done].eater != teacher or @depths[done] <= end }
    invariant end == -1
      or any done in 0..id { @scoops[done].eater == teacher and @depths[done] == end }

    if scoop.eater == teacher { end = max(end, @depths[id]) }
  }

  var goes_deeper = false
  for id, scoop in @scoops {
    invariant every done in 0..id { @scoops[done].eater != calf or @depths[done] >= end }
    invariant goes_deeper
      == any done in 0..id { @scoops[done].eater == calf and @depths[done] > end }

    if scoop.eater != calf { continue }
    if @depths[id] < end { return false }
    if @depths[id] > end { goes_deeper = true }
  }

  goes_deeper
}
