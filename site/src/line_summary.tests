import ./samples { small_record }

fn heirs_of(head: Int, year: Int) -> Text {
  heirs_text(small_record(), line_of(small_record(), head, year))
}

test "an heir is living in the year of her death, and the head is never counted as one" {
  expect [1749, 1750, 1755, 1790, 1791, 1811].map(year => heirs_of(0, year)) == [
    "No heirs yet", "1 heir, 1 living", "2 heirs, 2 living", "2 heirs, 2 living",
    "2 heirs, 1 living", "3 heirs, 1 living",
  ]
}

test "a line has ended from the year after its last death" {
  expect heirs_of(0, 1850) == "3 heirs, 1 living" and heirs_of(0, 1851) == "Her line ended in 1850"
  expect heirs_of(2, 1790) == "No heirs yet" and heirs_of(2, 1791) == "Her line ended in 1790"
}

test "a line goes on while its head outlives her heirs" {
  var record = Record()
  record.add_elephant(samples.elephant("Ada", 1700, 1726, 1770, none))
  record.add_elephant(samples.elephant("Bea", 1745, 1750, 1760, 0))
  expect heirs_text(record, line_of(record, 0, 1765)) == "1 heir, 0 living"
  expect heirs_text(record, line_of(record, 0, 1771)) == "Her line ended in 1770"
}

test "the rows are her own scoops, and then each pupil's line's" {
  record = small_record()
  expect [1730, 1755, 2025].map(year => rows_of(record, line_of(record, 0, year)))
    == [[3], [3, 1, 0], [3, 3, 1]]
}

test "a share is rounded with halves up, and is never 0%" {
  expect share_text(1, 8) == "Her line ate 1 of 8 scoops (13%)"
  expect share_text(1, 200) == "Her line ate 1 of 200 scoops (1%)"
  expect share_text(1, 201) == "Her line ate 1 of 201 scoops (under 1%)"
  expect share_text(1, 1) == "Her line ate 1 of 1 scoop (100%)"
}
