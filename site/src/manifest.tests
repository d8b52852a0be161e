import test_tabs { BrowserTab, css, wait }
import ./invention { invented }
import ./opening { open_card }
import ./reading { pass_heading, salt_of }

with test_tabs

test "a passenger's row has her details, and counts the scoops that the chart draws for her" {
  tab = open_card()
  expect tab.texts(css("tbody tr:nth-child(3) > *")) == [
    "Flora",
    "Fig",
    "1753–1819",
    "Chausiku, in 1756",
    "tried another wall",
    "Right tusk",
    "1F",
    "{salt_of(tab, 2).size}",
    "13",
  ]
}

test "the first passenger was taught by nobody, and everyone else is her heir" {
  tab = open_card(window: (1440, 900))
  expect tab.texts(css("tbody tr:first-child > *"))
    == ["Carol", "Cedar", "1724–1786", "Nobody", "found the salt", "Right tusk", "1C", "35", "89"]
}

test "an elephant can be looked up and followed, even from before she was born" {
  tab = open_card()
  tab.type("Year", "1750")
  tab.type(css("input[type=search]"), "brenda")
  wait(1s)
  tab.click("Brenda")
  expect tab.texts(css(".name-tag")).last() == "13 Brenda"
  expect tab.is_visible("Eaten by Brenda in {tab.value("Year")}")
}

test "Escape in the search box leaves the floor lights on" {
  tab = open_card()
  tab.press_in(css("input[type=search]"), "escape")
  expect tab.count(css("#lights")) == 1
}

test "Escape closes a filter's menu, and the followed scoop isn't lost" {
  tab = open_card()
  tab.click("Filter by Family")
  expect tab.count(css(":popover-open")) == 1
  tab.press("escape")
  expect tab.count(css(":popover-open")) == 0
  expect pass_heading(tab) == ["Scoop 2,175", "Following"]
}

fn names_on(tab: BrowserTab) -> List<Text> { tab.texts(css("tbody tr > :nth-child(1)")) }

fn dates_on(tab: BrowserTab) -> List<Text> { tab.texts(css("tbody tr > :nth-child(3)")) }

fn turn_pages(tab: BrowserTab, count: Int) {
  for _ in 0..count { tab.click("Next page") }
}

fn search_for(tab: BrowserTab, words: Str) {
  tab.type(css("input[type=search]"), words)
  wait(1s)
}

fn filter_by(tab: BrowserTab, column: Str, choices: [Text]) {
  tab.click("Filter by {column}")
  for choice in choices { tab.click(css(":popover-open label", showing: choice)) }
  tab.press("escape")
}

test "Lived puts the eldest first, whether or not she's still alive" {
  set_time_limit(120s)
  tab = open_card()
  tab.click("Lived")
  expect names_on(tab).first() == "Carol"
  turn_pages(tab, 6)
  expect names_on(tab)
    == ["Audrey", "Cass", "Enam", "Beryl", "Dolores", "Farida", "Colette", "Amara", "Bisi", "Edna"]
  turn_pages(tab, 2)
  expect names_on(tab).last() == "Dagmar"
}

test "Lived pressed twice puts the youngest first, but Farida stays ahead of Colette" {
  set_time_limit(120s)
  tab = open_card()
  for _ in 0..2 { tab.click("Lived") }
  expect names_on(tab).first() == "Dagmar"
  turn_pages(tab, 2)
  expect names_on(tab)
    == ["Edna", "Bisi", "Amara", "Farida", "Colette", "Dolores", "Beryl", "Enam", "Cass", "Audrey"]
}

test "in two families sorted by Lived, the living come between the dead" {
  set_time_limit(120s)
  tab = open_card()
  filter_by(tab, "Family", ["Acacia", "Cedar"])
  tab.click("Lived")
  turn_pages(tab, 2)
  expect names_on(tab)[..4] == ["Cecily", "Audrey", "Cass", "Colette"]
  expect dates_on(tab)[..4] == ["1951–2018", "born 1958", "1964–2024", "born 1972"]
}

test "a search finds the dates as they read" {
  tab = open_card()
  search_for(tab, "1958")
  expect names_on(tab) == ["Dinah", "Audrey"]
  search_for(tab, "born")
  expect tab.is_visible("1–10 of 28")

  // The living are sorted as if they died in 2026, which mustn't be found.
  search_for(tab, "2026")
  expect tab.count(css("tbody .swatch")) == 0
}

// Those with the same dates stay in the order that they're given in. `direction` is 1 or -1.
fn by_birth(names: [Text], direction: Int) -> List<Text> {
  names.sorted_by(name => {
    elephant = invented.herd.members.first_where(it => it.name == name) else panic("a stranger")
    (elephant.born * direction, (elephant.died else Int.max_value()) * direction)
  })
}

test "sorted by Lived either way, the list is in order of birth, whatever is searched or filtered" {
  set_time_limit(120s)
  is_phone = each(false, true)
  (words, families, tusks): (Text, List<Text>, List<Text>) = each(
    ("", [], []),
    ("19", [], []),
    ("born", [], []),
    ("", ["Baobab", "Ebony"], []),
    ("tunnel", ["Acacia", "Cedar", "Fig"], ["Right tusk"]),
  )

  tab = open_card()
  if is_phone { tab.resize(390, 800) }
  tab.type("Rows per page", "100")
  search_for(tab, words)
  filter_by(tab, "Family", families)
  filter_by(tab, "Favors", tusks)
  usual = names_on(tab)
  expect usual.size > 10
  for (choice, direction) in [("Lived, ascending", 1), ("Lived, descending", -1)] {
    if is_phone { tab.type("Sort by", choice) } else { tab.click("Lived") }
    expect names_on(tab) == by_birth(usual, direction)
  }
}

test "Heirs sorts as a number, and covers the whole record whatever the year or the switch" {
  set_time_limit(120s)
  is_phone = each(false, true)
  tab = open_card()
  if is_phone { tab.resize(390, 800) }
  tab.type("Year", "1850")
  tab.type("Rows per page", "100")
  if is_phone {
    tab.click("Onward")
    tab.type("Sort by", "Heirs, descending")
  } else {
    for _ in 0..2 { tab.click("Heirs") }
  }

  heirs = tab.texts(css("tbody tr > :nth-child(9)")).filter_map(it => it.to_int())
  expect names_on(tab)[..7]
    == ["Carol", "Chausiku", "Constance", "Ekua", "Bridget", "Bianca", "Binta"]
  expect heirs[..7] == [89, 88, 59, 44, 29, 28, 14]
  expect heirs == heirs.sorted().reversed() and heirs.size == 90 and heirs.find(0) == 70
}

test "the list fits the card in any window" {
  set_time_limit(120s)
  tab = open_card()
  for width in [360, 700, 768, 820, 960, 1024] {
    tab.resize(width, 900)
    wait(1s)
    expect tab.bounding_box(css("table")).width <= tab.bounding_box(css("#manifest")).width
  }
}
