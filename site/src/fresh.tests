import ./samples { small_record }

test "only that year's scoops are fresh, and Ada counts once for her two in 1730" {
  record = small_record()
  expect fresh_in(record, 1730) == Fresh { scoops: [1, 2], elephants: 1 }
  expect fresh_in(record, 1730).summary() == "2 fresh, by 1 elephant"
  expect fresh_in(record, 1787) == Fresh { scoops: [5], elephants: 1 }
}

test "nobody came before the record, after it, or in a year between visits" {
  year = each(1725, 1731, 1841, Int.max_value())
  expect fresh_in(small_record(), year).summary() == "Nobody came this year"
  expect fresh_in(Record(), year) == Fresh { scoops: [], elephants: 0 }
}
