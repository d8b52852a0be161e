// Makes up three centuries of elephants. Nothing here is trusted, since the record refuses any
// lesson or scoop that couldn't have happened.
import random { Rng }
import ./digging { Digger, Wall }
import ./grid { Point, rounded }
import ./habits { fit_the_cave }
import ./herd { Elephant, Family, Habit, Tusk }
import ./names { names_of }
import ./record { Record, most_scoops_in_a_life }
import ./years

// The record that the card shows. This seed was picked for the shape of its cave.
pub const invented = invent(559)

const last_lesson = 2006

// When a family first comes, how many calves it brings, and the part of the mountain that draws it.
data Tradition { arrival: Int, calves: Int, goal: Point }

table tradition(family: Family) -> Tradition {
  :acacia => Tradition { arrival: 1772, calves: 14, goal: Point(1400, 60) }
  :baobab => Tradition { arrival: 1800, calves: 17, goal: Point(2100, 280) }
  :cedar  => Tradition { arrival: years.first, calves: 17, goal: Point(2240, 580) }
  :doum   => Tradition { arrival: 1840, calves: 13, goal: Point(2240, 1000) }
  :ebony  => Tradition { arrival: 1790, calves: 15, goal: Point(1900, 1100) }
  :fig    => Tradition { arrival: 1756, calves: 14, goal: Point(1300, 1200) }
}

// `habit` is only what she sets out to do. The finished cave has the last word.
data Lesson { teacher: Int?, habit: Habit, wall: Wall }

// `hunger` grows by `appetite` each year, and she eats a scoop whenever it reaches 1.
data Eater { digger: Digger, appetite: F64, hunger: F64 = 1.0 }

type Story { record: Record, eaters: List<Eater>, rng: Rng }

pub fn invent(seed: Int) -> Record {
  claim fit_the_cave(result.herd.members.map(it => it.habit), result.herd.members, result.scoops)

  var story = Story { record: Record(), eaters: [], rng: random.new(seed) }
  story.tell() catch _ { panic("the story has something impossible in it") }
  habits.settle(edit story.record)
  story.record
}

fn Story.tell(edit self) {
  first_visits = Family.all.map(family => first_visit_years(family, edit @rng))
  for year in years.first..=years.last {
    for family in Family.all {
      if first_visits[Int(family)].has(year) { @bring_calf(family, year) }
    }

    for id in 0..@eaters.size { @feed(id, year) }
  }
}

// Calves come more often as the years pass, when there are more walls to go round.
fn first_visit_years(family: Family, edit rng: Rng) -> List<Int> {
  Tradition { arrival, calves, .. } = tradition(family)
  List.filled_by(calves, nth => {
    share = F64(nth) / F64(calves - 1)
    planned = arrival + rounded(F64(last_lesson - arrival) * share * (1.6 - 0.6 * share))
    if nth == 0 { planned } else { planned + rng.between(-2, 2) }
  })
}

fn Story.feed(edit self, id: Int, year: Int) {
  if not @record.herd.members[id].is_alive_in(year) { return }

  edit eater = @eaters[id]
  zeal = if eater.digger.has_finished_tunnel() { 1.0 } else { 2.0 }
  thirst = if years.drought_in(year) is none { 1.0 } else { 2.5 }
  eater.hunger += eater.appetite * zeal * thirst
  while eater.hunger >= 1.0 and eater.digger.scoops.size < most_scoops_in_a_life {
    eater.hunger -= 1.0
    eater.digger.eat(edit @record, year, edit @rng)
  }
}

// If nobody can teach her, she never finds the cave and isn't in the record.
fn Story.bring_calf(edit self, family: Family, year: Int) {
  lesson = @find_lesson(family, year) else return
  born = year - @rng.between(2, 7)
  died = born + @rng.between(52, 72)
  @record.add_elephant(Elephant {
    name: @unused_name(family),
    family,
    tusk: @learn_tusk(lesson.teacher),
    born,
    learned: year,
    died: if died <= years.last { died } else { none },
    teacher: lesson.teacher,
    habit: lesson.habit,
  })

  digger = Digger(@eaters.size, lesson.wall, tradition(family).goal, @rng.between(10, 14))
  @eaters.push(Eater { digger, appetite: 0.26 + 0.2 * @rng.float() })
}

fn Story.unused_name(edit self, family: Family) -> Text {
  unused = names_of(family).filter(name => @record.herd.members.all(it => it.name != name))
  @rng.choice(unused) else panic("a family has run out of names")
}

// Most calves copy their teacher.
fn Story.learn_tusk(edit self, teacher: Int?) -> Tusk {
  if teacher is some(id) and @rng.chance(0.6) { return @record.herd.members[id].tusk }
  match @rng.below(10) {
    0..=4 => :right
    5..=7 => :left
    else => :either
  }
}

fn Story.find_lesson(edit self, family: Family, year: Int) -> Lesson? {
  if @eaters.is_empty() {
    return Lesson { teacher: none, habit: :found, wall: Wall { scoop: 0, bearing: 0.0 } }
  }

  living =
    List.filled_by(@eaters.size, id => id).filter(id => @record.herd.members[id].is_alive_in(year))
  relatives = living.filter(id => @record.herd.members[id].family == family)
  goal = tradition(family).goal

  // A calf with no relative in the cave is shown in by a stranger, and finds a wall of her own.
  if relatives.is_empty() { return @fork(living, goal) }
  if @rng.chance(0.9) and @follow(relatives) is some(lesson) { return lesson }
  @fork(relatives, goal)
}

// The oldest finished tunnel that nobody has carried on yet, and that has somewhere to go.
fn Story.follow(self, teachers: [Int]) -> Lesson? {
  for teacher in teachers {
    digger = @eaters[teacher].digger
    is_taken = @record.herd.members.any(it => it.teacher == teacher and it.habit == :followed)
    if is_taken or not digger.has_finished_tunnel() { continue }
    wall = digger.end_wall(@record) else continue
    if wall.has_room(@record) { return Lesson { teacher, habit: :followed, wall } }
  }

  none
}

fn Story.fork(self, teachers: [Int], goal: Point) -> Lesson? {
  lessons = teachers.flat_map(teacher => {
    @eaters[teacher].digger.side_walls().map(wall => Lesson { teacher, habit: :forked, wall })
  })

  best = try lessons.max_by(lesson => lesson.wall.appeal(@record, goal))
  if best.wall.has_room(@record) { best } else { none }
}
