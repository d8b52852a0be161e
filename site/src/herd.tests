import ./samples { elephant }

test "a teacher may give a lesson in her last year, but not after it" {
  var herd = Herd()
  herd.add(elephant("Ada", 1700, 1726, 1760, none))
  expect herd.add(elephant("Bea", 1750, 1761, 1800, 0)) fails ImpossibleLesson {}
  herd.add(elephant("Bea", 1750, 1760, 1800, 0))
  expect herd.members.map(it => it.name) == ["Ada", "Bea"]
}

test "nobody teaches before she has learned, or learns before she's born" {
  var herd = Herd()
  herd.add(elephant("Ada", 1700, 1726, none, none))
  expect herd.add(elephant("Bea", 1720, 1725, none, 0)) fails ImpossibleLesson {}
  expect herd.add(elephant("Bea", 1740, 1739, none, 0)) fails ImpossibleLesson {}
}

test "only the first elephant is untaught, and nobody teaches herself" {
  var herd = Herd()
  expect herd.add(elephant("Ada", 1700, 1726, none, 0)) fails ImpossibleLesson {}
  herd.add(elephant("Ada", 1700, 1726, none, none))
  expect herd.add(elephant("Bea", 1720, 1730, none, none)) fails ImpossibleLesson {}
}
