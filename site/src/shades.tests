import ./samples { elephant }

test "a teacher and her two pupils get three different shades" {
  var herd = Herd()
  herd.add(elephant("Ada", 1700, 1726, none, none))
  herd.add(elephant("Bea", 1730, 1735, none, 0))
  herd.add(elephant("Cleo", 1740, 1745, none, 0))
  herd.add(elephant("Dora", 1750, 1755, none, 2))
  expect shades_of(herd) == [0, 1, 2, 0]
}
