import ./hollow { AlreadyHollow }
import ./samples { elephant, small_record }

test "salt is counted up to the end of a year" {
  record = small_record()
  expect [1725, 1726, 1729, 1730, 2025].map(year => record.eaten_by(year)) == [0, 1, 1, 3, 7]
}

test "a scoop that couldn't have happened is refused" {
  var record = small_record()
  next = Scoop { eater: 3, year: 1841, from: 6 }
  expect record.add_scoop(
    Scoop { ..next, year: 1851 },
    Cell(20, 54),
  ) fails ImpossibleScoop.nobody_there
  expect record.add_scoop(
    Scoop { ..next, year: 1839 },
    Cell(20, 54),
  ) fails ImpossibleScoop.out_of_order
  expect record.add_scoop(next, Cell(21, 54)) fails ImpossibleScoop.out_of_reach
  expect record.add_scoop(next, Cell(18, 54)) fails AlreadyHollow { .. }

  // Dora can't dig from Cleo's tunnel, since Cleo didn't teach her.
  expect record.add_scoop(
    Scoop { ..next, from: 4 },
    Cell(16, 55),
  ) fails ImpossibleScoop.out_of_reach

  record.add_scoop(next, Cell(20, 54))
  expect record.scoops.size == 8
}

test "the cave can only begin at the entrance" {
  var record = Record()
  record.add_elephant(elephant("Ada", 1700, 1726, none, none))
  first = Scoop { eater: 0, year: 1726, from: none }
  expect record.add_scoop(first, Cell(15, 54)) fails ImpossibleScoop.out_of_reach
  expect record.add_scoop(first, Cell(14, 54)) succeeds
}

test "an elephant may eat 42 scoops, but no more" {
  var record = small_record()
  for id in 7..48 {
    record.add_scoop(Scoop { eater: 3, year: 1841, from: id - 1 }, Cell(13 + id, 54))
  }

  expect record.scoops_by_eater()[3].size == 42
  next = Scoop { eater: 3, year: 1841, from: 47 }
  expect record.add_scoop(next, Cell(61, 54)) fails ImpossibleScoop.one_too_many
}

test "scoops are listed by who ate them, and elephants know their generation" {
  record = small_record()
  expect record.scoops_by_eater() == [[0, 1, 2], [3, 5], [4], [6]]
  expect [0, 1, 2, 3].map(id => record.herd.generation_of(id)) == [0, 1, 1, 2]
}
