// Measures the ring, and what's sized to go with it, in the chart's units.
import test_tabs { BrowserTab, css, wait }
import ./grid { Point }
import ./measuring { box_round }
import ./opening { open_card }
import ./reading { ring_center, sparkles_on }

with test_tabs

fn number_in(tab: BrowserTab, selector: Str, attribute: Str) -> Int {
  tab.attribute(css(selector), attribute)?.to_int() else panic("not a number")
}

fn radius_on(tab: BrowserTab) -> Int {
  expect number_in(tab, ".halo", "r") == number_in(tab, ".ring", "r")
  number_in(tab, ".ring", "r")
}

fn lettering_on(tab: BrowserTab) -> Int { number_in(tab, "g:has(> .name-tag)", "font-size") }

test "in 2001 the ring goes round a sparkle, and the walker's name keeps clear of it" {
  set_time_limit(120s)
  tab = open_card(window: (1440, 900), frame_rate: 5)
  tab.type("Year", "2001")
  expect radius_on(tab) == 34
  widths = sparkles_on(tab).map(corners => box_round(corners).width)
  expect widths == List.filled(36, 56.0)

  tab.click("By family")
  for _ in 0..5 {
    wait(1s)
    name = Point(number_in(tab, "#traveler", "x"), number_in(tab, "#traveler", "y"))
    expect tab.texts(css("#traveler")) == ["Barika"]
    expect name == Point(ring_center(tab).x, ring_center(tab).y - 64)
    expect not tab.bounding_box(css("#traveler")).overlaps(tab.bounding_box(css("#followed")))
  }
}

test "on a phone, the wide ring and the lettering shrink as the chart is zoomed in" {
  set_time_limit(120s)
  tab = open_card(window: (390, 800))
  tab.type("Year", "2001")
  expect radius_on(tab) == 44 and lettering_on(tab) == 54
  for _ in 0..2 { tab.click("Zoom in") }
  wait(1s)
  expect radius_on(tab) == 34 and lettering_on(tab) == 26
  tab.type("Year", "2002")
  expect radius_on(tab) == 21
}
