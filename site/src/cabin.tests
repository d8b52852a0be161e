import ./invention { invented }
import ./samples { small_record }

test "the letter is her family, and the row is her turn in it" {
  herd = small_record().herd
  expect [0, 1, 2, 3].map(id => seat_of(herd, id).label()) == ["1A", "2A", "1F", "3A"]
}

test "every scoop on the card fits in its eater's seat" {
  for scoop, cell in fill(invented).hollow.cells {
    corner = seat_of(invented.herd, invented.scoops[scoop].eater).corner()
    expect 0 <= cell.column - corner.column < 6 and 0 <= cell.row - corner.row < 7
  }
}
