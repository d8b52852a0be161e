// Which scoops the card shows as fresh.
import test_tabs { BrowserTab, css, wait }
import ./grid { Point }
import ./invention { invented }
import ./landmarks { first_scoop_of_2025, opening_scoop }
import ./measuring { appears_at, box_round }
import ./opening { open_card }
import ./reading {
  bars_of, chamber_by, click_on_chart, ring_center, scoop_centers, sign_centers, sparkle_centers,
}

with test_tabs

fn open_in(year: Int) -> BrowserTab {
  tab = open_card(frame_rate: 4)
  tab.type("Year", "{year}")
  tab
}

// Scoops count from 1 here, as they do on the pass.
fn expect_fresh(tab: BrowserTab, first: Int, last: Int, words: Str) {
  expect sparkle_centers(tab) == scoop_centers(tab)[first - 1..last]
  expect tab.texts(css("#fresh-tally")) == [words]
}

// How many sparkles are in the chamber beside each sign.
fn fresh_by_chamber(tab: BrowserTab) -> List<Text> {
  (drawn, fresh) = (scoop_centers(tab), sparkle_centers(tab))
  (titles, signs) = (tab.texts(css(".sign .title")), sign_centers(tab))
  List.filled_by(titles.size, i => {
    chamber = chamber_by(signs[i], drawn)
    "{titles[i]} {fresh.count(it => chamber.has(it))}"
  })
}

test "the last eleven scoops are fresh, with the lights on or off, and the key explains it" {
  set_time_limit(120s)
  tab = open_card()
  expect tab.texts(css("#tally")) == ["2,563 scoops, 90 elephants"]
  expect_fresh(tab, 2553, 2563, "11 fresh, by 11 elephants")
  expect tab.is_visible("Fresh: eaten this year")
  tab.click("Lights off")
  expect_fresh(tab, 2553, 2563, "11 fresh, by 11 elephants")
  expect tab.is_visible("Fresh: eaten this year")
}

test "the salt of 1890 stops being fresh as soon as it's 1891" {
  set_time_limit(120s)
  tab = open_in(1890)
  expect_fresh(tab, 797, 813, "17 fresh, by 14 elephants")
  tab.type("Year", "1891")
  expect_fresh(tab, 814, 829, "16 fresh, by 14 elephants")
}

test "the fresh scoops of 1890 stay fresh as they walk to their families" {
  set_time_limit(120s)
  tab = open_in(1890)
  tab.click("By family")
  for second in 1..=6 {
    wait(1s)
    expect tab.count(css("#trail")) == Int(second < 6)
    expect_fresh(tab, 797, 813, "17 fresh, by 14 elephants")
  }

  expect fresh_by_chamber(tab) == ["Acacia 3", "Baobab 2", "Cedar 3", "Doum 1", "Ebony 4", "Fig 4"]
}

test "in 1850, six seats have one fresh scoop each" {
  set_time_limit(120s)
  tab = open_in(1850)
  tab.click("Seating plan")
  wait(7s)
  expect_fresh(tab, 442, 447, "6 fresh, by 6 elephants")
  fresh = sparkle_centers(tab)
  for (row, letter) in [(2, "B"), (4, "C"), (5, "C"), (1, "D"), (2, "E"), (3, "E")] {
    x = tab.attribute(css("#chart text", text: "{row}"), "x")?.to_int() else panic("no such row")
    y = tab.attribute(css("#chart text", text: letter), "y")?.to_int() else panic("no such letter")
    expect fresh.count(it => (it.x - x).abs() <= 42 and (it.y - y).abs() <= 50) == 1
  }
}

test "only scoop 4 is fresh in 1729, and nothing is in 1730" {
  set_time_limit(120s)
  tab = open_in(1729)
  expect_fresh(tab, 4, 4, "1 fresh, by 1 elephant")
  tab.type("Year", "1730")
  expect tab.count(css(".sparkle")) == 0
  expect tab.texts(css(".now span")) == ["4 scoops, 1 elephant", "Nobody came this year"]
}

test "on a phone in 2001, a ring goes round one of 36 sparkles, which walk to The Turbulence" {
  set_time_limit(120s)
  tab = open_in(2001)
  tab.resize(390, 800)
  wait(1s)
  expect_fresh(tab, 2150, 2185, "36 fresh, by 30 elephants")
  drawn = scoop_centers(tab)
  expect appears_at(tab, ".sparkle", drawn[2149..].map(it => box_round([it], across: 38, down: 38)))
  expect appears_at(tab, ".ring", [box_round([drawn[opening_scoop]], across: 44, down: 44)])

  tab.click("By drought")
  wait(7s)
  expect_fresh(tab, 2150, 2185, "36 fresh, by 30 elephants")
  expect fresh_by_chamber(tab).filter(it => not it.ends_with(" 0")) == ["The Turbulence 36"]
  expect ring_center(tab) == scoop_centers(tab)[opening_scoop]

  tab.type("Year", "2002")
  expect appears_at(tab, ".ring", [box_round([ring_center(tab)], across: 21, down: 21)])
}

// A slow model, which shares nothing with fresh.stet. It gives the year's scoops, and the line
// under the totals.
fn model_of(year: Int) -> (List<Int>, Text) {
  var scoops = List<Int>(), names = Set<Text>()
  for id, scoop in invented.scoops {
    if scoop.year != year { continue }
    scoops.push(id)
    _ = names.add(invented.eater_of(id).name)
  }

  words = match names.size {
    0 => "Nobody came this year"
    1 => "{scoops.size} fresh, by 1 elephant"
    else => "{scoops.size} fresh, by {names.size} elephants"
  }

  (scoops, words)
}

test "in every year, the line under the totals, the sparkles and the year's bar agree" {
  set_time_limit(300s)
  tab = open_card()
  tab.click("Lights off")
  (drawn, bars) = (scoop_centers(tab), bars_of(tab, ".past"))
  for year in 1726..=2025 {
    tab.type("Year", "{year}")
    (scoops, words) = model_of(year)
    expect sparkle_centers(tab) == scoops.map(it => drawn[it])
    expect tab.texts(css("#fresh-tally")) == [words] and bars[year] == scoops.size
  }
}

test "the sparkles keep up while the years play, through a walk to any arrangement" {
  set_time_limit(120s)
  (title, direction) = each(
    ("By family", "Onward"),
    ("By drought", "Way out"),
    ("By tusk", "Lights off"),
    ("Seating plan", "Onward"),
  )

  tab = open_in(1800)
  for control in [direction, title, "Play"] { tab.click(control) }
  for _ in 0..5 {
    wait(1510ms)
    (scoops, words) = model_of(tab.value("Year").to_int() else panic("not a year"))
    drawn = scoop_centers(tab)
    expect tab.is_visible("Pause") and tab.texts(css("#fresh-tally")) == [words]
    expect sparkle_centers(tab) == scoops.map(it => drawn[it])
  }
}

test "a click on a sparkle's point follows the old scoop that's under it" {
  set_time_limit(120s)
  tab = open_card()
  (drawn, fresh) = (scoop_centers(tab), sparkle_centers(tab))
  under = drawn[..first_scoop_of_2025].first_where(it => fresh.has(Point(it.x + 14, it.y)))
    else panic("no scoop is under a sparkle")
  click_on_chart(tab, under)
  expect ring_center(tab) == under
}
