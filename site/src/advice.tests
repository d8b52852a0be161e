import ./samples { small_record }

test "the small print's figures come from the record" {
  expect Advice.all[..6].map(it => it.small_print(small_record())) == [
    "Ada scraped 3 scoops. Nobody has had more.",
    "2 calves did. Each time, a tunnel got longer.",
    "1 calf had one. Each time, the cave forked.",
    "Floor lights will guide you past as many as 2 teachers.",
    "Droughts took up 14% of the years, and 29% of the salt.",
    "1 chose the right, 3 chose the left, and 0 declined to say.",
  ]
}
