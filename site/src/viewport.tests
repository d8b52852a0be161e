import test_tabs { BrowserTab, css, wait }
import ./grid { Point }
import ./landmarks { tab_titles }
import ./opening { open_card }
import ./reading { click_on_chart, pass_heading }

with test_tabs

// This leaves the middle sixteenth of the chart in the frame.
fn zoom_in_on_a_scoop(tab: BrowserTab) {
  tab.type("Year", "2025")
  tab.press_in(css(".zoomable-frame"), "0")
  for _ in 0..2 { tab.click("Zoom in") }
  wait(1s)
  click_on_chart(tab, Point(1120, 600))
}

fn is_in_frame(tab: BrowserTab, selector: Str) -> Bool {
  (frame, box) = (tab.bounding_box(css(".zoomable-frame")), tab.bounding_box(css(selector)))
  frame.x <= box.x + box.width / 2.0 <= frame.x + frame.width
    and frame.y <= box.y + box.height / 2.0 <= frame.y + frame.height
}

test "a scoop that was picked on a zoomed chart stays in sight for the whole of its walk" {
  set_time_limit(120s)
  tab = open_card(window: (1440, 900), frame_rate: 5)
  zoom_in_on_a_scoop(tab)
  tab.click("By drought")
  for _ in 0..7 {
    wait(1s)
    expect is_in_frame(tab, "#followed")
  }
}

test "whichever control is pressed on a zoomed chart, the scoop that it lights is in the frame" {
  set_time_limit(240s)
  controls: List<Text> = each(
    tab_titles[1..] + ["The cave"],
    ["Earlier scoop", "Later scoop", css(".lessons li:first-child button"), "Flora"],
    ["Show her salt", "Watch the cave grow", "Show the first fork", "Light all their names"],
    ["Sort by drought", "Sort by tusk", "Take your seats"],
  )

  tab = open_card(window: (1440, 900), frame_rate: 5)
  tab.set_reduced_motion(true)
  var lost = List<Text>()
  for control in controls {
    zoom_in_on_a_scoop(tab)
    tab.click(control)
    wait(1s)
    if not is_in_frame(tab, "#stop-{tab.count(css(".name-tag"))}") { lost.push(control) }
  }

  expect lost == []
}

test "the pass pans a zoomed chart without zooming out, and never shifts a whole one" {
  set_time_limit(120s)
  tab = open_card(window: (1440, 900), frame_rate: 5)
  whole = tab.bounding_box(css("#chart"))
  tab.click("Earlier scoop")
  wait(1s)
  expect tab.bounding_box(css("#chart")) == whole

  // Scoop 2,175 is too close to the chart's right edge to go in the middle of the frame.
  for _ in 0..2 { tab.click("Zoom in") }
  tab.click("Later scoop")
  wait(1s)
  zoomed = tab.bounding_box(css("#chart"))
  expect (zoomed.width / whole.width).round() == 4.0 and is_in_frame(tab, "#followed")
  expect (zoomed.x + zoomed.width).round() == (whole.x + whole.width).round()
}

// The frame takes a moment to glide, as it does for any zoom.
fn expect_ring_in_frame_until_rest(tab: BrowserTab) {
  wait(400ms)
  expect tab.count(css("#trail")) == 1
  while tab.count(css("#trail")) == 1 {
    expect is_in_frame(tab, "#followed")
    wait(200ms)
  }

  wait(1s)
  expect is_in_frame(tab, "#followed")
}

test "Later keeps its scoop in the frame during a walk, with or without a change of mind" {
  set_time_limit(120s)
  change_of_mind: Duration? = each(2s, 4800ms, none)
  tab = open_card(window: (1440, 900), frame_rate: 5)
  tab.click("By family")
  if change_of_mind is some(time) {
    wait(time)
    tab.click("The cave")
  }

  tab.click("Zoom in")
  tab.click("Later scoop")
  expect pass_heading(tab) == ["Scoop 2,176", "Following"]
  expect_ring_in_frame_until_rest(tab)
}

// A third arrangement makes two walks, one after the other.
test "whichever button on the pass picks a scoop, at any stage of a walk, it stays in the frame" {
  set_time_limit(120s)
  (first, button, titles, time, zooms): (Text, Text, List<Text>, Duration, Int) = each(
    ("Way out", "Earlier scoop", ["Seating plan"], 0s, 3),
    ("Way out", css(".lessons li:first-child button"), ["By tusk"], 1s, 2),
    ("Lights off", "Follow the latest scoop", ["By drought", "By tusk"], 1s, 2),
    ("Onward", "Back to Beryl", ["By family", "Seating plan"], 3500ms, 3),
    ("Onward", css(".pupils li:nth-child(2) button"), ["Seating plan", "The cave"], 2500ms, 3),
  )

  tab = open_card(window: (1440, 900), frame_rate: 5)
  if button.contains("pupils") { tab.click("Ekua") }
  tab.click(first)
  tab.click(titles[0])
  wait(time)
  tab.click(titles[titles.size - 1])
  for _ in 0..zooms { tab.click("Zoom in") }
  tab.click(button)
  for _ in 0..20 {
    wait(400ms)
    expect is_in_frame(tab, "#followed")
  }

  expect tab.count(css("#lights")) == 1
}

test "a reader who zooms in again during the walk keeps that view" {
  set_time_limit(120s)
  tab = open_card(window: (1440, 900), frame_rate: 5)
  tab.click("By family")
  tab.click("Later scoop")
  tab.click("Zoom in")
  wait(1s)
  (zoomed, frame) = (tab.bounding_box(css("#chart")), tab.bounding_box(css(".zoomable-frame")))
  wait(6s)
  expect tab.bounding_box(css("#chart")) == zoomed and (zoomed.width / frame.width).round() == 2.0
}
