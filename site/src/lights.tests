import test_tabs { css, open_tab, wait }
import ./grid { Point }
import ./invention { invented }
import ./reading { all_salt, click_on_chart, lines_of, point_on_chart, ring_center }

with test_tabs

const door = Point(196, 648)
const some_scoop = invented.cave.cells[1500].center()

test "lights run through hollow cells, from the scoop under the pointer to the entrance" {
  tab = open_tab("/")
  point_on_chart(tab, some_scoop)
  way = lines_of(tab, "#lights")[0]
  hollow = Set.of(all_salt(tab).map(it => it.center))
  expect way.first() == some_scoop and way.last() == door
  expect way.all(point => hollow.has(point))
  for i in 1..way.size { expect way[i - 1].distance_to(way[i]) <= 14.0 }
}

test "pointing outside the cave lights the closest scoop" {
  tab = open_tab("/")
  point_on_chart(tab, Point(20, 648))
  expect lines_of(tab, "#lights")[0].first() == door
}

test "a clicked scoop gets the lights back when the pointer leaves, until Escape" {
  tab = open_tab("/")
  click_on_chart(tab, some_scoop)
  point_on_chart(tab, door)
  tab.hover(css("h1"))
  expect ring_center(tab) == some_scoop and lines_of(tab, "#lights")[0].first() == some_scoop
  tab.press("escape")
  expect tab.count(css("#lights, #followed")) == 0
}

test "a click finds the right scoop when the chart is zoomed in, and panning follows no other" {
  tab = open_tab("/")
  middle = invented.cave.cells.map(it => it.center()).min_by(it => it.distance_to(Point(1120, 600)))
    else door
  tab.click("Zoom in")
  wait(1s)
  click_on_chart(tab, middle)
  expect ring_center(tab) == middle

  point_on_chart(tab, Point(1300, 700))
  tab.pointer_down()
  point_on_chart(tab, Point(1200, 650))
  tab.pointer_up()
  expect ring_center(tab) == middle
}

test "before the followed scoop is eaten, the lights stay in the part that has been dug" {
  tab = open_tab("/")
  whole_way = lines_of(tab, "#lights")[0]
  tab.type("Year", "1850")
  hollow = Set.of(all_salt(tab).map(it => it.center))
  expect lines_of(tab, "#lights") == [whole_way.filter(point => hollow.has(point))]
  expect tab.count(css("#followed")) == 0
}
