// Small examples for tests, whose answers can be worked out by hand.
import ./herd { Elephant }

pub fn elephant(name: Str, born: Int, learned: Int, died: Int?, teacher: Int?) -> Elephant {
  Elephant {
    name,
    family: :acacia,
    tusk: :left,
    born,
    learned,
    died,
    teacher,
    habit: if teacher is none { :found } else { :followed },
  }
}
