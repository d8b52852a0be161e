// The elephants, and who taught whom the way in.

pub table Family | label: Str | seat: Str {
  acacia         | "Acacia"   | "A"
  baobab         | "Baobab"   | "B"
  cedar          | "Cedar"    | "C"
  doum           | "Doum"     | "D"
  ebony          | "Ebony"    | "E"
  fig            | "Fig"      | "F"
}

pub table Tusk | label: Str {
  left         | "Left tusk"
  either       | "No preference"
  right        | "Right tusk"
}

// What an elephant did with her lesson. Only the first had nobody to learn from.
pub table Habit | label: Str {
  found         | "found the salt"
  followed      | "carried the tunnel on"
  forked        | "tried another wall"
}

pub data Elephant {
  name: Text,
  family: Family,
  tusk: Tusk,
  born: Int,
  // The year of her first visit, which is when she was taught.
  learned: Int,
  // This is none if she's still alive when the record ends.
  died: Int?,
  teacher: Int?,
  habit: Habit,
}

pub fn Elephant.is_alive_in(self, year: Int) -> Bool { @born <= year and year <= (@died else year) }

pub fn Elephant.knows_way_in(self, year: Int) -> Bool { @learned <= year and @is_alive_in(year) }

pub fn Elephant.dates(self) -> Text {
  if @died is some(died) { "{@born}–{died}" } else { "born {@born}" }
}

// An elephant is known by her position here, which is the order in which they learned the way.
pub type Herd { pub readonly members: List<Elephant> }
  claim every id in 0..@members.size { can_join(@members[id], id, @members) }

// Everyone but the first was taught, in her own lifetime, by someone who was alive and knew the
// way.
fn can_join(calf: Elephant, id: Int, members: [Elephant]) -> Bool {
  if not calf.is_alive_in(calf.learned) { return false }
  teacher = calf.teacher else return id == 0
  0 <= teacher < id and members[teacher].knows_way_in(calf.learned)
}

pub type ImpossibleLesson {}

pub fn Herd.new() -> Herd { Herd { members: [] } }

pub fn Herd.add(edit self, calf: Elephant) {
  claim succeeds == can_join(calf, old @members.size, old @members)
  claim if fails { identical(self, old self) } else { @members == old @members + [calf] }

  if not can_join(calf, @members.size, @members) { fail ImpossibleLesson {} }
  @members.push(calf)
}

pub fn Herd.set_habits(edit self, habits: [Habit]) {
  require habits.size == @members.size
  claim has_habits(@members, old @members, habits)

  @members = List.filled_by(habits.size, id => Elephant { ..@members[id], habit: habits[id] })
}

// Whether they're the same elephants as before, but with these habits.
pub spec fn has_habits(members: [Elephant], before: [Elephant], habits: [Habit]) -> Bool {
  members.size == before.size
    and every id in 0..members.size { members[id] == Elephant { ..before[id], habit: habits[id] } }
}

// How many lessons lie between her and the first elephant.
pub fn Herd.generation_of(self, id: Int) -> Int {
  teacher = @members[id].teacher else return 0
  @generation_of(teacher) + 1
}
