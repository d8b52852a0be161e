// The rows of the passenger list.
import fields
import ./cabin { seat_of }
import ./record { Record }

pub data Passenger {
  id: Int,
  name: Text,
  family: Text,
  lived: Text,
  teacher: Text,
  habit: Text,
  tusk: Text,
  seat: Text,
  scoops: Int,
}

pub Passenger is fields.Fields

pub fn passengers_of(record: Record) -> List<Passenger> {
  members = record.herd.members
  List.filled_by(members.size, id => {
    elephant = members[id]
    Passenger {
      id,
      name: elephant.name,
      family: elephant.family.label,
      lived: elephant.dates(),
      teacher: if elephant.teacher is some(teacher) {
        "{members[teacher].name}, in {elephant.learned}"
      } else {
        "Nobody"
      },
      habit: elephant.habit.label,
      tusk: elephant.tusk.label,
      seat: seat_of(record.herd, id).label(),
      scoops: record.scoops.count(it => it.eater == id),
    }
  })
}
