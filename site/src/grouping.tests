import ./invention { invented }
import ./lineage { line_of }
import ./mountain
import ./samples { small_record }

fn details(grouping: Grouping, year: Int) -> List<Text> {
  signs = grouping.way_out_signs(small_record(), year).filter(sign => sign.detail != "none yet")
  signs.map(sign => "{sign.title}: {sign.detail}")
}

test "signs count the scoops that have been eaten so far" {
  expect details(:family, 2025) == ["Acacia: 6 scoops", "Fig: 1 scoop"]
  expect details(:family, 1785) == ["Acacia: 4 scoops"]
  expect details(:tusk, 2025) == ["Left tusk: 6 scoops", "Right tusk: 1 scoop"]
}

test "a drought's sign counts only the years that have passed" {
  expect details(:drought, 1786)
    == ["The Long Thirst: 1 scoop in 8 years", "Years of rain: 4 scoops in 53 years"]
  expect details(:drought, 2025)
    == ["The Long Thirst: 2 scoops in 11 years", "Years of rain: 5 scoops in 258 years"]
}

test "in Onward, a sign gives her line's share of the chamber, and no years" {
  record = small_record()
  expect Grouping.drought.onward_signs(record, line_of(record, 1, 1786)).map(it => it.detail)
    == ["0 of 1 scoop", "none yet", "none yet", "none yet", "none yet", "1 of 4 scoops"]
  expect Grouping.tusk.onward_signs(record, line_of(record, 1, 2025)).map(it => it.detail)
    == ["2 of 6 scoops", "none yet", "1 of 1 scoop"]
}

test "the card's chambers are inside the mountain, and have walls between them" {
  grouping = each(Grouping.family, Grouping.drought, Grouping.tusk)
  homes = grouping.homes(invented)
  hollow = chambers.fill(invented, grouping.chambers(), homes).hollow
  for scoop, cell in hollow.cells {
    expect mountain.has_salt_at(cell.center())
    expect cell.neighbors()
      .filter_map(it => hollow.scoop_at(it))
      .all(it => homes[it] == homes[scoop])
  }
}
