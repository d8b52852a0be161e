import ./grid { Cell }
import ./invention { invented }
import ./samples { elephant, small_record }

fn settled(take record: Record) -> List<Habit> {
  settle(edit record)
  record.herd.members.map(it => it.habit)
}

test "whatever they set out to do, their habits are what the cave shows" (meant: [Habit; 4]) {
  var record = small_record()
  record.set_habits(meant)
  expect settled(record) == [:found, :followed, :forked, :followed]
}

test "of two pupils who dig on from a tunnel's end, one follows, and it's the one who meant to" {
  var record = small_record()
  record.add_elephant(elephant("Enid", 1795, 1801, 1850, 1))
  record.add_scoop(Scoop { eater: 4, year: 1841, from: 5 }, Cell(18, 55))
  for (meant, did) in [
    ([Habit.followed, :forked], [Habit.followed, :forked]),
    ([:forked, :followed], [:forked, :followed]),
    ([:forked, :forked], [:followed, :forked]),
  ] {
    record.set_habits([:found, :followed, :forked, meant[0], meant[1]])
    expect settled(record)[3..] == did
  }
}

test "Audrey carried Asha's tunnel on, since nobody else did" {
  audrey = invented.herd.members.first_where(it => it.name == "Audrey")
  expect audrey?.habit == :followed
}
