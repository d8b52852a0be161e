import test_tabs { css, wait }
import ./grid { Point }
import ./landmarks { door }
import ./opening { open_card }
import ./reading {
  all_salt, click_on_chart, hollowed_cells, lines_of, point_on_chart, ring_center, salt_of,
}

with test_tabs

// She ate the scoop that the card opens on.
const barika = invented.herd.members.find_where(it => it.name == "Barika") else 0

test "the ring stays on its scoop all the way along its trail" {
  set_time_limit(120s)
  tab = open_card(frame_rate: 5)
  start = ring_center(tab)
  nth = salt_of(tab, barika).find_where(it => it.center == start) else panic("it isn't hers")
  tab.click("By drought")
  wait(1s)
  trail = lines_of(tab, "#trail")[0]
  expect tab.texts(css("#traveler")) == ["Barika"]

  var seen = Set<Point>()
  for _ in 0..12 {
    wait(500ms)
    expect ring_center(tab) == salt_of(tab, barika)[nth].center
    seen.add(ring_center(tab))
  }

  expect seen.size > 5 and trail.first() == start and trail.last() == ring_center(tab)
  expect tab.count(css("#trail")) == 0 and hollowed_cells(tab) == 2563.0
}

test "no scoop jumps or goes missing on the way, even if the year changes" {
  set_time_limit(120s)
  tab = open_card(frame_rate: 5)
  tab.click("Seating plan")
  wait(2s)
  expect all_salt(tab).sum(it => it.area) == 2563 * 168
  walking = salt_of(tab, 0)
  tab.type("Year", "1784")
  expect salt_of(tab, 0)[..20] == walking[..20] and all_salt(tab).size == 101
  wait(5s)
  expect hollowed_cells(tab) == 101.0
}

test "a change of mind sends the scoops back the way they came" {
  set_time_limit(120s)
  tab = open_card(frame_rate: 5)
  before = salt_of(tab, 0)
  tab.click("By tusk")
  wait(4s)
  tab.click("The cave")
  wait(200ms)
  expect salt_of(tab, 0) != before
  wait(2s)
  expect salt_of(tab, 0) == before and tab.count(css("#lights")) == 1
}

test "of several hurried choices, the last one wins" {
  set_time_limit(120s)
  tab = open_card(frame_rate: 5)
  for title in ["By tusk", "Seating plan", "By drought", "By family", "By family"] {
    tab.click(title)
    wait(700ms)
  }

  wait(8s)
  expect tab.texts(css(".sign .title")) == ["Acacia", "Baobab", "Cedar", "Doum", "Ebony", "Fig"]
  expect hollowed_cells(tab) == 2563.0
}

test "a passing pointer doesn't lose the followed scoop, but a click catches another" {
  set_time_limit(120s)
  tab = open_card(frame_rate: 5)
  tab.click("By family")
  wait(1s)
  point_on_chart(tab, door)
  expect tab.texts(css("#traveler")) == ["Barika"]
  click_on_chart(tab, door)
  expect ring_center(tab) == all_salt(tab).map(it => it.center).min_by(it => it.distance_to(door))
}

// A journey's pace is tested in journey.tests. This shows that the page plays it as it is.
test "in a small crowd, the ring keeps to its journey's pace both ways, though the year changes" {
  set_time_limit(120s)
  (cave, cabin) = (Arrangement.cave.lay_out(invented), Arrangement.cabin.lay_out(invented))
  scoop = 300
  tab = open_card(frame_rate: 5)
  tab.type("Year", "1850")
  click_on_chart(tab, cave.center_of(scoop))
  for (title, journey, next_year) in [
    ("Seating plan", Journey(cave, cabin, scoop, invented.eaten_by(1850)), "1900"),
    ("The cave", Journey(cabin, cave, scoop, invented.eaten_by(1900)), "1850"),
  ] {
    var seen: List<Point> = [ring_center(tab)]
    tab.click(title)
    for frame in 0..34 {
      if frame == 18 { tab.type("Year", next_year) }
      wait(200ms)
      seen.push(ring_center(tab))
    }

    planned = List.filled_by(31, frame => journey.position_at(200 * frame))
    expect without_pauses(seen) == without_pauses(planned) and without_pauses(seen).size > 15
  }
}

fn without_pauses(path: [Point]) -> List<Point> {
  var moves = List<Point>()
  for point in path {
    if moves.last() != point { moves.push(point) }
  }

  moves
}
