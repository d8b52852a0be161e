import test_tabs { BoundingBox, BrowserTab, css, wait }
import ./grid { Point }
import ./invention { invented }
import ./measuring { box_round_cells, boxes_on_chart }
import ./opening { open_card }
import ./reading { all_salt, chamber_by, lines_of, point_on_chart, scoop_centers, sign_centers }
import ./mountain

with test_tabs

table weather_in(year: Int) -> Str {
  1779..=1789 => "The Long Thirst"
  1831..=1837 => "The Dust Years"
  1883..=1894 => "The Great Delay"
  1943..=1946 => "The Brief Dry"
  1996..=2003 => "The Turbulence"
  else        => "Years of rain"
}

fn is_true_of(title: Str, scoop: Int) -> Bool {
  eater = invented.eater_of(scoop)
  [eater.family.label, eater.tusk.label, weather_in(invented.scoops[scoop].year)].has(title)
}

test "the tusk signs count the scoops that are drawn on their side of the aisle" {
  tab = open_card(reduced_motion: true)
  tab.click("By tusk")
  tab.type("Year", "1950")

  eaten =
    invented.scoops.filter(it => it.year <= 1950).map(it => invented.herd.members[it.eater].tusk)
  (left, right) = (eaten.count(it => it == :left), eaten.count(it => it == :right))
  expect tab.texts(css(".sign .title")) == ["Left tusk", "No preference", "Right tusk"]
  expect tab.texts(css(".sign .detail"))
    == [left, eaten.size - left - right, right].map(n => "{n} scoops")

  drawn = all_salt(tab).map(it => it.center).filter(it => it.x < 1700)
  expect drawn.count(it => it.y < 648) == left and drawn.count(it => it.y > 648) == right
}

test "every sign describes and counts the salt in the chamber that's drawn beside it" {
  set_time_limit(120s)
  tab = open_card(reduced_motion: true)
  tab.click(each("By family", "By drought", "By tusk"))
  full = scoop_centers(tab)
  chambers = sign_centers(tab).map(sign => chamber_by(sign, full))
  expect chambers.sum(it => it.size) == 2563

  for year in [1726, 1778, 1779, 1894, 1950, 2025] {
    tab.type("Year", "{year}")
    drawn = scoop_centers(tab)
    (titles, details) = (tab.texts(css(".sign .title")), tab.texts(css(".sign .detail")))
    for i, chamber in chambers {
      for scoop, center in drawn { expect chamber.has(center) == is_true_of(titles[i], scoop) }
      area = drawn.count(it => chamber.has(it))
      expect details[i].cut(' ').0 == if area == 0 { "none" } else { area.with_commas() }
    }
  }
}

test "the lights leave each chamber by the aisle that's painted for it" {
  set_time_limit(120s)
  tab = open_card(reduced_motion: true)
  tab.click(each("By family", "By drought", "By tusk"))
  (drawn, aisles) = (scoop_centers(tab), lines_of(tab, ".aisles"))
  for i, sign in sign_centers(tab) {
    point_on_chart(tab, sign)
    way = lines_of(tab, "#lights")[0]
    expect way[1..] == aisles[i].reversed()
    expect chamber_by(sign, drawn).has(grid.cell_near(way[1]).center())
  }
}

test "scoops that turn back to their families don't gather under the tusks' signs" {
  set_time_limit(120s)
  tab = open_card(frame_rate: 5)
  for (title, time) in [("By family", 7s), ("By tusk", 5s), ("By family", 1s)] {
    tab.click(title)
    wait(time)
  }

  expect tab.count(css("#trail")) == 1
  expect tab.texts(css(".sign .title")) == ["Acacia", "Baobab", "Cedar", "Doum", "Ebony", "Fig"]
}

// The backdrop and the aisles.
fn setting_of(tab: BrowserTab) -> (Int, List<List<Point>>) {
  aisles = if tab.count(css(".aisles")) == 0 { [] } else { lines_of(tab, ".aisles") }
  (tab.count(css(".backdrop:not(.away) .mountain")), aisles)
}

test "however the reader changes their mind, scoops arrive to the scenery and signs that stay" {
  set_time_limit(180s)
  (first, second, third) = each(
    ("The cave", "Seating plan", "The cave"),
    ("Seating plan", "By drought", "Seating plan"),
    ("By drought", "By tusk", "By family"),
  )

  tab = open_card(frame_rate: 4, reduced_motion: true)
  tab.click(first)
  tab.set_reduced_motion(false)
  tab.click(second)
  wait(each(2s, 5s))
  tab.click(third)

  // This keeps what was drawn in the last frame before the scoops came to rest.
  var setting = setting_of(tab), signs = tab.texts(css(".sign"))
  while tab.count(css("#trail")) == 1 {
    (setting, signs) = (setting_of(tab), tab.texts(css(".sign")))
    wait(250ms)
  }

  expect setting == setting_of(tab) and signs == tab.texts(css(".sign"))
}

// The grass reaches 6 below the skyline.
fn is_under_grass(x: F64, y: F64) -> Bool {
  next = mountain.skyline.find_where(it => F64(it.x) > x) else return false
  (left, right) = (mountain.skyline[next - 1], mountain.skyline[next])
  y > F64(left.y + 6) + F64(right.y - left.y) * (x - F64(left.x)) / F64(right.x - left.x)
}

fn is_on_rock(box: BoundingBox) -> Bool {
  box.y + box.height <= 1200.0
    and List
      .filled_by(21, i => box.x + box.width * F64(i) / 20.0)
      .all(x => is_under_grass(x, box.y))
}

fn expect_signs_in_the_clear(tab: BrowserTab) {
  (words, boxes) = (tab.texts(css(".sign text")), boxes_on_chart(tab, ".sign text"))
  cells = scoop_centers(tab).map(it => box_round_cells([it]))
  misplaced = List.filled_by(boxes.size, i => i).filter(i => {
    not is_on_rock(boxes[i]) or cells.any(it => it.overlaps(boxes[i]))
  })

  expect boxes.size >= 6 and misplaced.map(i => words[i]) == []
}

test "in any window, every sign is inside the mountain's edge, and off the salt" {
  set_time_limit(120s)
  (width, height) = each((390, 800), (1280, 640), (1440, 900))
  tab = open_card(window: (width, height), reduced_motion: true)

  // Carol's line has the longest numbers.
  tab.click("Carol")
  for title in ["By drought", "By family", "By tusk"] {
    tab.click(title)
    for direction in ["Way out", "Onward"] {
      tab.click(direction)
      expect_signs_in_the_clear(tab)
    }
  }
}
