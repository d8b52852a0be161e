import ./invention { invented }
import ./landmarks { door }
import ./samples { small_record }

test "the letter is her family, and the row is her turn in it" {
  herd = small_record().herd
  expect [0, 1, 2, 3].map(id => seat_of(herd, id).label()) == ["1A", "2A", "1F", "3A"]
}

test "every scoop on the card fits in its eater's seat" {
  for scoop, cell in fill(invented).hollow.cells {
    corner = seat_of(invented.herd, invented.scoops[scoop].eater).corner()
    expect 0 <= cell.column - corner.column < 6 and 0 <= cell.row - corner.row < 7
  }
}

test "every scoop leaves by the front of its seat, and then takes the main aisle" {
  cabin = fill(invented)
  for id, scoop in invented.scoops {
    start = cabin.center_of(id)
    front = 364 + 98 * seat_of(invented.herd, scoop.eater).row
    expect cabin.way_out(id) == [start, Point(front, start.y), Point(front, 648), door]
  }
}
