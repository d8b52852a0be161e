import random
import test_tabs { BoundingBox, BrowserTab, css, wait }
import ./landmarks { door, tab_titles }
import ./opening { open_card, open_on_touch_screen }
import ./reading { all_salt, click_on_chart, lines_of, pass_heading, point_on_chart, ring_center }

with test_tabs

fn click_without_moving(tab: BrowserTab) {
  tab.pointer_down()
  tab.pointer_up()
}

test "a click near the edge of the lit scoop follows it, and not its neighbor" {
  (window, point, title, eaten_by, center) = each(
    ((1440, 900), Point(1303, 538), "Scoop 693", "Eaten by Bahati in 1883", Point(1309, 540)),
    ((1440, 900), Point(1837, 415), "Scoop 1,263", "Eaten by Brenda in 1939", Point(1841, 420)),
    ((1440, 900), Point(1520, 504), "Scoop 1,031", "Eaten by Bola in 1914", Point(1526, 504)),
    ((1920, 1080), Point(274, 648), "Scoop 7", "Eaten by Carol in 1733", Point(280, 648)),
  )

  tab = open_card(window: window, reduced_motion: true)
  point_on_chart(tab, point)
  expect pass_heading(tab) == [title, "Click to follow"]
  click_without_moving(tab)
  expect pass_heading(tab) == [title, "Following"] and ring_center(tab) == center
  tab.hover(css("h1"))
  expect pass_heading(tab) == [title, "Following"] and tab.texts(css("#eaten-by")) == [eaten_by]
}

test "on the edge between two elephants' salt, the scoop that was named is the one that walks" {
  set_time_limit(120s)
  tab = open_card(window: (1440, 900), reduced_motion: true)
  tab.click("By drought")
  point_on_chart(tab, Point(1652, 706))
  named = pass_heading(tab)[0]
  click_without_moving(tab)
  expect pass_heading(tab) == [named, "Following"]

  tab.set_reduced_motion(false)
  tab.set_frame_rate(5)
  tab.click("The cave")
  wait(7s)
  expect (named == "Scoop 593" and ring_center(tab) == Point(889, 1020))
    or (named == "Scoop 923" and ring_center(tab) == Point(1057, 1044))
}

test "in any window, arrangement, year and zoom, a click follows the scoop on offer" {
  set_time_limit(120s)
  (shown, zooms) = (each(0..tab_titles.size), each(0..3))
  var rng = random.new(u64(3 * shown + zooms))
  tab = open_card(window: (360 + rng.below(1600), 900 + rng.below(200)), reduced_motion: true)
  tab.click(tab_titles[shown])
  tab.type("Year", "{1726 + rng.below(300)}")
  for _ in 0..zooms { tab.click("Zoom in") }
  wait(1s)

  // A scoop's corners are where the least slip picks another. Zooming may leave none in view.
  targets = corners_in_reach(tab) + [Point(1120, 600)]
  for _ in 0..6 {
    point_on_chart(tab, targets[rng.below(targets.size)])
    (offered, lit_at) = (pass_heading(tab)[0], lines_of(tab, "#lights")[0][0])
    click_without_moving(tab)
    expect pass_heading(tab) == [offered, "Following"] and ring_center(tab) == lit_at
    wait(1s)  // Two quick clicks would be a double click, which zooms.
  }
}

// The scoops' corners that are inside the chart's frame, and not under its buttons.
fn corners_in_reach(tab: BrowserTab) -> List<Point> {
  chart = tab.bounding_box(css("#chart"))
  frame = tab.bounding_box(css(".zoomable-frame"))
  buttons = tab.bounding_box(css(".zoomable-buttons"))
  all_salt(tab)
    .flat_map(scoop => grid.corners.map(it => Point(scoop.center.x + it.x, scoop.center.y + it.y)))
    .filter(corner => {
      x = chart.x + F64(corner.x) * chart.width / 2240.0
      y = chart.y + F64(corner.y) * chart.height / 1200.0
      depth_in(frame, x, y) > 2.0 and depth_in(buttons, x, y) < -2.0
    })
}

// In pixels, and negative outside the box.
fn depth_in(box: BoundingBox, x: F64, y: F64) -> F64 {
  min(min(x - box.x, box.x + box.width - x), min(y - box.y, box.y + box.height - y))
}

type Shift = scroll | zoom | pan

test "when the chart moves under a resting mouse, a click follows the scoop that's still on offer" {
  set_time_limit(120s)
  shift = each(Shift.scroll, Shift.zoom, Shift.pan)
  tab = open_card(window: (1440, 900), reduced_motion: true)
  if shift != :scroll { tab.focus(css(".zoomable-frame")) }
  if shift == :pan {
    tab.press("+")
    wait(1s)
  }

  offered = Point(1309, 540)
  point_on_chart(tab, offered)
  before = tab.bounding_box(css("#chart"))
  tab.press(match shift {
    :scroll => "down"
    :zoom => "+"
    :pan => "right"
  })

  wait(1s)
  under_mouse = at_same_pixel(offered, before, tab.bounding_box(css("#chart")))
  expect pass_heading(tab) == ["Scoop 693", "Click to follow"]
  click_without_moving(tab)
  expect pass_heading(tab) == ["Scoop 693", "Following"] and ring_center(tab) == offered

  // Another scoop was closer to that click, and the mouse's next move lights it.
  point_on_chart(tab, under_mouse)
  expect pass_heading(tab)[0] != "Scoop 693" and pass_heading(tab)[1] == "Click to follow"
}

// The point of the chart that's now drawn where this one was.
fn at_same_pixel(point: Point, before: BoundingBox, now: BoundingBox) -> Point {
  x = before.x + F64(point.x) * before.width / 2240.0
  y = before.y + F64(point.y) * before.height / 1200.0
  Point(
    grid.rounded((x - now.x) * 2240.0 / now.width),
    grid.rounded((y - now.y) * 1200.0 / now.height),
  )
}

test "just after a demonstration, when pointing lights nothing, a click follows the closest scoop" {
  tab = open_card(window: (1440, 900), reduced_motion: true)
  tab.click("Show her salt")
  wait(500ms)
  click_on_chart(tab, Point(1309, 540))
  expect pass_heading(tab) == ["Scoop 693", "Following"]
}

test "a tap follows the closest scoop, even if a resting mouse has lit another" {
  tab = open_on_touch_screen(window: (390, 800))
  has_mouse = each(false, true)
  if has_mouse {
    point_on_chart(tab, Point(1309, 540))
    expect pass_heading(tab) == ["Scoop 693", "Click to follow"]
  }

  tab.finger_down(css("#chart"), 100.0, 648.0)
  tab.finger_up()
  wait(1s)
  expect pass_heading(tab) == ["Scoop 1", "Following"] and ring_center(tab) == door
}
