import ./invention { invented }

fn chamber_at(x: Int, y: Int) -> Chamber {
  Chamber { title: "", center: Point(x, y), sign: Point(x, y) }
}

test "a chamber that's swallowed by another still finds room, just outside it" {
  homes = List.filled_by(invented.scoops.size, scoop => if scoop == 0 { 1 } else { 0 })
  hollow = fill(invented, [chamber_at(1120, 648), chamber_at(1120, 648)], homes).hollow
  expect Set.of(hollow.cells).size == 2563
  expect hollow.cells[0].neighbors().any(it => hollow.scoop_at(it) is not none)
}

test "a chamber that no scoop belongs in takes up no room" {
  rooms = rooms_of([chamber_at(700, 480), chamber_at(1400, 840)], [1])
  expect rooms[0].is_empty() and rooms[1] == [Cell(100, 70)]
}

test "each elephant has one wedge of a chamber, with her oldest salt in the middle" {
  chamber = chamber_at(1120, 648)
  cells = fill(invented, [chamber], List.filled(invented.scoops.size, 0)).hollow.cells
  var wedges = List<(F64, F64)>()
  for hers in invented.scoops_by_eater() {
    for i in 1..hers.size {
      expect remoteness(chamber.center, cells[hers[i - 1]])
        <= remoteness(chamber.center, cells[hers[i]])
    }

    bearings = hers.map(it => chamber.center.bearing_to(cells[it].center()))
    (from, to) = (bearings.min() else 0.0, bearings.max() else 0.0)
    expect wedges.all(other => other.1 <= from or to <= other.0)
    wedges.push((from, to))
  }
}
