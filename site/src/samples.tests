// Small examples for tests, whose answers can be worked out by hand.
import ./grid { Cell }
import ./herd { Elephant }
import ./record { Record, Scoop }

pub fn elephant(name: Str, born: Int, learned: Int, died: Int?, teacher: Int?) -> Elephant {
  Elephant {
    name,
    family: :acacia,
    tusk: :left,
    born,
    learned,
    died,
    teacher,
    habit: if teacher is none { :found } else { :followed },
  }
}

// Ada digs scoops 0 to 2. Bea carries her tunnel on with 3 and 5, and Cleo forks off it with 4.
// Dora, whom Bea taught long after Ada's death, digs 6.
pub fn small_record() -> Record {
  var record = Record()
  record.add_elephant(elephant("Ada", 1700, 1726, 1760, none))
  record.add_elephant(elephant("Bea", 1745, 1750, 1810, 0))
  record.add_elephant(Elephant {
    ..elephant("Cleo", 1748, 1755, 1790, 0),
    family: :fig,
    habit: :forked,
  })

  record.add_elephant(Elephant { ..elephant("Dora", 1795, 1800, 1850, 1), tusk: :right })
  record.add_scoop(Scoop { eater: 0, year: 1726, from: none }, Cell(14, 54))
  record.add_scoop(Scoop { eater: 0, year: 1730, from: 0 }, Cell(15, 54))
  record.add_scoop(Scoop { eater: 0, year: 1730, from: 1 }, Cell(16, 54))
  record.add_scoop(Scoop { eater: 1, year: 1750, from: 2 }, Cell(17, 54))
  record.add_scoop(Scoop { eater: 2, year: 1786, from: 1 }, Cell(15, 55))
  record.add_scoop(Scoop { eater: 1, year: 1787, from: 3 }, Cell(18, 54))
  record.add_scoop(Scoop { eater: 3, year: 1840, from: 5 }, Cell(19, 54))
  record
}
