import test_tabs { BrowserTab, css, wait }
import ./grid { Point }
import ./invention { invented }
import ./landmarks { door, each_tab_title, opening_scoop, tab_titles }
import ./measuring { appears_at, box_round }
import ./opening { open_card }
import ./reading {
  all_salt, click_on_chart, lines_of, point_on_chart, ring_center, salt_of, scoop_centers,
  stop_center,
}

with test_tabs

const some_scoop = invented.cave.cells[1500].center()

test "lights run through hollow cells, from the scoop under the pointer to the entrance" {
  tab = open_card()
  point_on_chart(tab, some_scoop)
  way = lines_of(tab, "#lights")[0]
  hollow = Set.of(all_salt(tab).map(it => it.center))
  expect way.first() == some_scoop and way.last() == door
  expect way.all(point => hollow.has(point))
  for i in 1..way.size { expect way[i - 1].distance_to(way[i]) <= 14.0 }
}

test "pointing outside the cave lights the closest scoop" {
  tab = open_card()
  point_on_chart(tab, Point(20, 648))
  expect lines_of(tab, "#lights")[0].first() == door
}

test "a clicked scoop gets the lights back when the pointer leaves, until Escape" {
  tab = open_card()
  click_on_chart(tab, some_scoop)
  point_on_chart(tab, door)
  tab.hover(css("h1"))
  expect ring_center(tab) == some_scoop and lines_of(tab, "#lights")[0].first() == some_scoop
  tab.press("escape")
  expect tab.count(css("#lights, #followed")) == 0
}

test "a click finds the right scoop when the chart is zoomed in, and panning follows no other" {
  tab = open_card()
  middle = invented.cave.cells.map(it => it.center()).min_by(it => it.distance_to(Point(1120, 600)))
    else door
  tab.click("Zoom in")
  wait(1s)
  click_on_chart(tab, middle)
  expect ring_center(tab) == middle

  point_on_chart(tab, Point(1300, 700))
  tab.pointer_down()
  point_on_chart(tab, Point(1200, 650))
  tab.pointer_up()
  expect ring_center(tab) == middle
}

test "before the followed scoop is eaten, the lights stay in the part that has been dug" {
  tab = open_card()
  whole_way = lines_of(tab, "#lights")[0]
  tab.type("Year", "1850")
  hollow = Set.of(all_salt(tab).map(it => it.center))
  expect lines_of(tab, "#lights") == [whole_way.filter(point => hollow.has(point))]
  expect tab.count(css("#followed")) == 0
}

test "in a chamber, the same elephants are named and the lights take the aisles" {
  tab = open_card(reduced_motion: true)
  names = tab.texts(css(".name-tag"))
  tab.click("By family")
  expect tab.texts(css(".name-tag")) == names and names.size == 15
  expect lines_of(tab, "#lights") == [[ring_center(tab), Point(1295, 420), Point(1067, 648), door]]

  side_lights = lines_of(tab, "#side-lights")
  expect side_lights.size == 14 and salt_of(tab, 0).any(it => side_lights[13].last() == it.center)
}

// The scoops from the entrance to this one. It's worked out without the code that finds routes.
fn way_in_to(scoop: Int) -> List<Int> {
  from = invented.scoops[scoop].from else return [scoop]
  way_in_to(from) + [scoop]
}

// The elephants from the first one to her, by who taught whom, and not by the cave.
fn lineage_of(elephant: Int) -> List<Int> {
  teacher = invented.herd.members[elephant].teacher else return [elephant]
  lineage_of(teacher) + [elephant]
}

fn expect_route_shown(tab: BrowserTab, scoop: Int, drawn: [Point], is_cave: Bool) {
  (way_in, lineage) = (way_in_to(scoop), lineage_of(invented.scoops[scoop].eater))
  names = lineage.map(id => invented.herd.members[id].name)
  expect tab.texts(css(".name-tag")) == List.filled_by(names.size, i => "{i + 1} {names[i]}")
  expect tab.texts(css(".lessons .name")) == names
  expect tab.count(css(".named")) == lineage.size
  expect tab.count(css(lineage.map(id => "#salt-{id}.named").join(","))) == lineage.size

  // By the dates that the pass prints, each of them was alive at the same time as the next.
  lives = tab.texts(css(".lessons .dates")).map(life_of)
  for i in 1..lineage.size {
    expect max(lives[i - 1].0, lives[i].0) <= min(lives[i - 1].1, lives[i].1)
  }

  // Each tag points at the deepest of her scoops that the route passes through.
  stops =
    lineage.filter_map(id => drawn[try way_in.last_where(it => invented.scoops[it].eater == id)])
  expect stops.size == lineage.size
  for i, stop in stops { expect stop_center(tab, i + 1) == stop }

  lights = lines_of(tab, "#lights")
  if is_cave {
    expect lights
      == [if scoop == 0 { [door, door] } else { way_in.reversed().map(it => drawn[it]) }]
  } else {
    ways = lights + lines_of(tab, "#side-lights").map(it => it.reversed())
    expect ways.map(it => it[0]) == stops.reversed() and ways.all(it => it.last() == door)
  }
}

// Reads "1724–1786" or "born 1991".
fn life_of(dates: Str) -> (Int, Int) {
  (born, died) = dates.cut_text("–")
  years = [born.strip_prefix("born ") else born, died else "2025"].filter_map(it => it.to_int())
  (years[0], years[1])
}

test "in each arrangement, every elephant's route has the lights and names that the record gives" {
  set_time_limit(300s)
  title = each_tab_title()
  tab = open_card(reduced_motion: true)
  tab.click(title)
  drawn = scoop_centers(tab)
  for hers in invented.scoops_by_eater() {
    // Her first scoop is where a route changes hands, and her last is off her tunnel's line.
    for scoop in [hers[0], hers[hers.size - 1]] {
      point_on_chart(tab, drawn[scoop])
      expect_route_shown(tab, scoop, drawn, title == "The cave")
    }
  }
}

fn expect_ring_in_place(tab: BrowserTab) {
  circle = box_round([scoop_centers(tab)[opening_scoop]], across: 21, down: 21)
  expect appears_at(tab, ".ring", [circle]) and appears_at(tab, ".halo", [circle])
}

fn expect_line_in_place(tab: BrowserTab, lights: Str, strip: Str) {
  box = box_round(lines_of(tab, lights).flat_map(it => it))
  expect appears_at(tab, lights, [box]) and appears_at(tab, strip, [box])
}

test "the lights and the ring show before and after a walk, the ring during it, and neither once off" {
  set_time_limit(120s)
  tab = open_card(frame_rate: 5)
  expect_line_in_place(tab, "#lights", ".strip")
  expect_ring_in_place(tab)

  tab.click("Seating plan")
  for _ in 0..5 {
    wait(1s)
    expect_line_in_place(tab, "#trail", ".side-strip")
    expect_ring_in_place(tab)
  }

  wait(2s)
  expect_line_in_place(tab, "#lights", ".strip")
  expect_ring_in_place(tab)

  tab.click("Lights off")
  expect not tab.is_visible(css("#lights, .strip, #side-lights, .side-strip, .ring, .halo"))
}

test "the lights, the ring and the tags' dots appear in place, in every arrangement and zoomed in" {
  set_time_limit(120s)
  (width, height) = each((1440, 900), (390, 800))
  tab = open_card(window: (width, height), reduced_motion: true)
  for control in tab_titles + ["Zoom in"] {
    tab.click(control)
    wait(1s)
    expect_line_in_place(tab, "#lights", ".strip")
    if control != "The cave" { expect_line_in_place(tab, "#side-lights", ".side-strip") }
    expect_ring_in_place(tab)
    dots = List.filled_by(15, i => box_round([stop_center(tab, i + 1)], across: 7, down: 7))
    expect appears_at(tab, "[id^=stop-]", dots)
  }
}

test "in Onward, the lights from the lit scoop and the ring stay, and her teachers' lights go" {
  set_time_limit(120s)
  tab = open_card(reduced_motion: true)
  tab.click("By family")
  (lights, ring) = (lines_of(tab, "#lights"), ring_center(tab))
  expect tab.count(css("#side-lights, .side-strip")) == 2
  tab.click("Onward")
  expect lines_of(tab, "#lights") == lights and ring_center(tab) == ring
  expect tab.count(css("#side-lights, .side-strip, .named")) == 0
}
