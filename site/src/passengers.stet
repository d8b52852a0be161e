// The rows of the passenger list.
import fields
import ./cabin { seat_of }
import ./herd { Elephant }
import ./lineage { line_of }
import ./record { Record }
import ./years

pub data Passenger {
  id: Int,
  name: Text,
  family: Text,
  // The Lived column sorts by `lived`, and shows `dates`.
  lived: Text,
  dates: Text,
  teacher: Text,
  habit: Text,
  tusk: Text,
  seat: Text,
  scoops: Int,
  heirs: Int,
}

pub Passenger is fields.Fields

pub fn passengers_of(record: Record) -> List<Passenger> {
  members = record.herd.members
  List.filled_by(members.size, id => {
    elephant = members[id]
    Passenger {
      id,
      name: elephant.name,
      family: elephant.family.label,
      lived: sort_key_of(elephant),
      dates: elephant.dates(),
      teacher: if elephant.teacher is some(teacher) {
        "{members[teacher].name}, in {elephant.learned}"
      } else {
        "Nobody"
      },
      habit: elephant.habit.label,
      tusk: elephant.tusk.label,
      seat: seat_of(record.herd, id).label(),
      scoops: record.scoops.count(it => it.eater == id),
      heirs: line_of(record, id, years.last).heirs.size,
    }
  })
}

// By birth and then by death, which for the living is after the record ends. It's text because the
// table would align a column of numbers to the right.
fn sort_key_of(elephant: Elephant) -> Text {
  "{elephant.born} {elephant.died else (years.last + 1)}"
}
