import ./samples { small_record }

test "a line takes in pupils' pupils, and leaves out a teacher and her other pupils" {
  expect line_of(small_record(), 0, 2025)
    == Line { head: 0, year: 2025, pupils: [1, 2], heirs: [1, 2, 3], scoops: [0, 1, 2, 3, 4, 5, 6] }
  expect line_of(small_record(), 1, 2025)
    == Line { head: 1, year: 2025, pupils: [3], heirs: [3], scoops: [3, 5, 6] }
  expect line_of(small_record(), 2, 2025)
    == Line { head: 2, year: 2025, pupils: [], heirs: [], scoops: [4] }
}

test "a calf is an heir from the year of her lesson, even before she has eaten" {
  expect line_of(small_record(), 0, 1754).heirs == [1]
  expect line_of(small_record(), 0, 1755)
    == Line { head: 0, year: 1755, pupils: [1, 2], heirs: [1, 2], scoops: [0, 1, 2, 3] }
}
