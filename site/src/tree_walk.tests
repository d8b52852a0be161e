// Walks the whole family tree in "Onward", and compares the card with a slow reading of the record.
import test_tabs { BrowserTab, css }
import ./grid { Point }
import ./invention { invented }
import ./opening { open_card }
import ./reading { bars_of, pass_rows, ring_center, salt_of, scoop_centers, stop_center }

with test_tabs

// This goes by the cave's tunnels, and not by who taught whom.
fn eaters_on_way_out(scoop: Int) -> Set<Int> {
  var eaters = Set<Int>(), here: Int? = scoop
  while here is some(step) {
    _ = eaters.add(invented.scoops[step].eater)
    here = invented.scoops[step].from
  }

  eaters
}

// For each elephant, the scoops whose way out passes through her salt.
const beyond = scoops_beyond()

fn scoops_beyond() -> List<List<Int>> {
  var lists = List.filled(invented.herd.members.size, List<Int>())
  for scoop in 0..invented.scoops.size {
    for eater in eaters_on_way_out(scoop) { lists[eater].push(scoop) }
  }

  lists
}

fn eaten_by(scoops: [Int], year: Int) -> List<Int> {
  scoops.filter(it => invented.scoops[it].year <= year)
}

fn own_scoops(her: Int, year: Int) -> List<Int> {
  eaten_by(beyond[her], year).filter(it => invented.scoops[it].eater == her)
}

fn pupils_of(her: Int, year: Int) -> List<Int> {
  members = invented.herd.members
  List
    .filled_by(members.size, it => it)
    .filter(it => members[it].teacher == her and members[it].learned <= year)
    .sorted_by(it => members[it].learned)
}

fn heirs_of(her: Int, year: Int) -> List<Int> {
  pupils_of(her, year).flat_map(pupil => [pupil] + heirs_of(pupil, year))
}

fn heirs_wanted(her: Int, year: Int) -> Text {
  deaths = ([her] + heirs_of(her, year)).map(it => invented.herd.members[it].died else 9999)
  (heirs, last_death) = (deaths.size - 1, deaths.max() else 0)
  if last_death < year { return "Her line ended in {last_death}" }
  if heirs == 0 { return "No heirs yet" }
  "{heirs} heir{if heirs == 1 { "" } else { "s" }}, {deaths[1..].count(it => it >= year)} living"
}

fn rows_wanted(her: Int, year: Int) -> List<Text> {
  var rows: List<Text> = ["Her own {own_scoops(her, year).size}"]
  for id in pupils_of(her, year) {
    pupil = invented.herd.members[id]
    mark = if pupil.habit == :forked { " forked" } else { "" }
    rows.push("{pupil.name}{mark} {pupil.learned} {eaten_by(beyond[id], year).size.with_commas()}")
  }

  rows
}

// "none yet" is 0.
fn first_number(text: Str) -> Int {
  text.replace(",", "").words().list().filter_map(it => it.to_int()).first() else 0
}

fn expect_line_shown(tab: BrowserTab, her: Int, year: Int, drawn: [Point]) {
  (hers, own, pupils) = (eaten_by(beyond[her], year), own_scoops(her, year), pupils_of(her, year))
  expect tab.value("Year") == "{year}" and ring_center(tab) == drawn[own[own.size - 1]]
  expect tab.texts(css("#heirs")) == [heirs_wanted(her, year)]
  expect pass_rows(tab) == rows_wanted(her, year)

  eaters = Set.of(hers.map(it => invented.scoops[it].eater))
  var bright = List<Text>(), area = 0
  for eater in eaters {
    bright.push("#salt-{eater}:not(.darkened)")
    area += salt_of(tab, eater).size
  }

  expect tab.count(css(bright.join(","))) == eaters.size
  expect tab.count(css(".salt path:not(.darkened)")) == eaters.size

  // The bright area, the pass, its rows, the signs and the timeline all give one count.
  expect area == hers.size and tab.texts(css("#share")).map(first_number) == [area]
  expect tab.texts(css(".pupils .count")).sum(first_number) == area
  signs = tab.texts(css(".sign .detail"))
  expect signs.is_empty() or signs.sum(first_number) == area
  bars = bars_of(tab, ".hers")
  expect bars.size == year - 1725
  for bar, height in bars {
    expect height == hers.count(it => invented.scoops[it].year == bar)
  }

  expect tab.texts(css(".name-tag")) == ([her] + pupils).map(it => invented.herd.members[it].name)
  for i, pupil in pupils {
    expect stop_center(tab, i + 2) == drawn[own_scoops(pupil, year)[0]]
  }
}

// This returns how many elephants it has seen, and ends on the one that it began with.
fn walk(tab: BrowserTab, her: Int, year: Int, drawn: [Point]) -> Int {
  expect_line_shown(tab, her, year, drawn)
  var seen = 1
  for i, pupil in pupils_of(her, year) {
    tab.press_in(css(".pupils li:nth-child({i + 2}) button"), "enter")
    expect tab.count(css("aside :focus")) == 1
    seen += walk(tab, pupil, year, drawn)
    tab.press_in("Back to {invented.herd.members[her].name}", "enter")
    expect tab.count(css("aside :focus")) == 1
  }

  seen
}

test "keys walk the whole tree, and a scoop is bright just if its way out passes through her salt" {
  set_time_limit(300s)
  (title, year) = each(
    ("The cave", 1900),
    ("By family", 1814),
    ("By drought", 2025),
    ("By tusk", 1850),
    ("Seating plan", 1777),
  )

  tab = open_card(reduced_motion: true)
  tab.click(title)
  tab.click("Onward")
  tab.click("Carol")
  tab.type("Year", "{year}")

  // Stepping down and back follows Carol's last scoop by that year.
  tab.click(css(".pupils li button"))
  tab.click("Back to Carol")
  expect walk(tab, 0, year, scoop_centers(tab))
    == invented.herd.members.count(it => it.learned <= year)
}
