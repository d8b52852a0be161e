import test_tabs { open_tab }
import ./reading { hollowed_cells }

with test_tabs

test "the card says plainly that its data is invented" {
  expect open_tab("/").is_visible("All data on this card is invented.")
}

test "the cave that's drawn has the area of the salt that was eaten" {
  expect hollowed_cells(open_tab("/")) == 2563.0
}
