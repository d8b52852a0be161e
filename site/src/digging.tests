import random
import ./samples { elephant }

test "an elephant opens the entrance, tunnels toward her goal, and then widens her tunnel" (
  seed: u8,
) {
  var record = Record(), rng = random.new(seed)
  record.add_elephant(elephant("Ada", 1700, 1726, none, none))
  var digger = Digger(0, Wall { scoop: 0, bearing: 0.0 }, Point(2000, 648), 10)
  for year in 1726..1736 { digger.eat(edit record, year, edit rng) }
  expect not digger.has_finished_tunnel()
  for year in 1736..1756 { digger.eat(edit record, year, edit rng) }
  expect digger.has_finished_tunnel()

  expect record.scoops.size == 30 and record.cave.cells[0] == mountain.entrance
  for scoop in 1..=10 { expect record.scoops[scoop].from == scoop - 1 }
  expect record.cave.cells[10].column > mountain.entrance.column + 3
  expect record.cave.cells.all(cell => mountain.has_salt_at(cell.center()))
}
