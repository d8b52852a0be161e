// The words of the safety instructions, whose figures come from the whole record.
import ./percents { percent }
import ./record { Record }
import ./years

pub table Advice | order: Str {
  own_salt       | "Scrape your own salt before assisting calves."
  follow         | "Follow the elephant in front of you."
  fork           | "In the unlikely event of an idea, use another wall."
  exit           | "Your nearest exit may be three centuries behind you."
  drought        | "Should the rains fail, pull salt toward you and eat normally."
  tusk           | "You have two tusks. Please locate your favorite."
  stow           | "Stow your trunk under the seat in front."
  invented       | "Do not cite this card."
}

pub fn Advice.small_print(self, record: Record) -> Text {
  members = record.herd.members
  match self {
    :own_salt => {
      eater = hungriest(record)
      "{members[eater].name} scraped {record.scoops.count(it => it.eater == eater)} scoops. Nobody has had more."
    }
    :follow =>
      "{calves(members.count(it => it.habit == :followed))} did. Each time, a tunnel got longer."
    :fork =>
      "{calves(members.count(it => it.habit == :forked))} had one. Each time, the cave forked."
    :exit => {
      lessons = record.herd.generation_of(record.scoops[deepest_scoop(record)].eater)
      "Floor lights will guide you past as many as {lessons} teachers."
    }
    :drought => {
      dry_years = percent(years.droughts.sum(it => it.to - it.from + 1), years.count)
      dry_salt = percent(
        record.scoops.count(it => years.drought_in(it.year) is not none),
        record.scoops.size,
      )
      "Droughts took up {dry_years}% of the years, and {dry_salt}% of the salt."
    }
    :tusk => {
      (left, right) =
        (members.count(it => it.tusk == :left), members.count(it => it.tusk == :right))
      "{right} chose the right, {left} chose the left, and {members.size - left - right} declined to say."
    }
    :stow => "Your seat letter is your family. Rows boarded from the front."
    :invented => "Every elephant, drought and scoop was made up by a computer program."
  }
}

// The first of the elephants who ate the most.
pub fn hungriest(record: Record) -> Int {
  totals = record.scoops_by_eater().map(it => it.size)
  totals.find_where(it => it == totals.max()) else panic("the record is empty")
}

// A scoop whose route names the most elephants.
pub fn deepest_scoop(record: Record) -> Int {
  generations = record.scoops.map(it => record.herd.generation_of(it.eater))
  deepest = generations.max()
  generations.find_last_where(it => it == deepest) else panic("the record is empty")
}

fn calves(count: Int) -> Text { count.with_noun("calf", "calves") }
