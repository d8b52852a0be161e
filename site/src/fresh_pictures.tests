// Reads the sparkles in screenshots. test/fresh_pictures.sh runs these.
import test_tabs { BrowserTab, browser_only, wait }
import ./grid { Point }
import ./measuring { boxes_on_chart }
import ./reading { scoop_centers }
import ./screenshots {
  Picture, Screenshots, circle_on, is_sparkle, open_for_pictures, take_picture,
}

with test_tabs, Screenshots = process("../../test_helpers/screenshots.mjs")

fn go_to(tab: BrowserTab, year: Int) {
  tab.type("Year", "{year}")
  wait(1s)
}

// The scoops, counting from 1, that are seen with a sparkle's yellow beside their cells.
fn sparkling(picture: Picture, centers: [Point], first: Int, last: Int) -> List<Int> {
  List.filled_by(last - first + 1, i => first + i).filter(scoop => {
    points = List.filled_by(4, i => centers[scoop - 1].moved(F64(i) * 1.5708, 15.0))
    picture.colors_at(points).any(is_sparkle)
  })
}

// How much of the chart is a sparkle's yellow, in square pixels of the window, roughly.
fn yellow_area(picture: Picture) -> F64 {
  points = List.filled_by(320 * 171, i => Point(i % 320 * 7 + 3, i / 320 * 7 + 3))
  F64(picture.colors_at(points).count(is_sparkle)) * (7.0 * picture.chart.width / 2240.0).pow(2.0)
}

test "on a phone, the six sparkles of 1850 are seen everywhere, and are many times a cell's size" {
  browser_only()
  set_time_limit(120s)
  tab = open_for_pictures(window: (390, 900), frame_rate: 5)
  go_to(tab, 1850)
  for (title, time, button) in [
    ("The cave", 1s, "Way out"),
    ("By family", 3s, "Onward"),
    ("By family", 4s, "Onward"),
    ("By drought", 7s, "Way out"),
    ("By tusk", 7s, "Lights off"),
    ("Seating plan", 7s, "Way out"),
  ] {
    tab.click(button)
    tab.click(title)
    wait(time)
    picture = take_picture(tab, "fresh {title} {time.ms()}")
    expect sparkling(picture, scoop_centers(tab), 442, 447) == [442, 443, 444, 445, 446, 447]

    // Six cells would be 30.
    expect yellow_area(picture) > 150.0
  }
}

test "a sparkle holds steady, and is gone in the first picture of the next year" {
  browser_only()
  set_time_limit(120s)
  tab = open_for_pictures(window: (1440, 900), frame_rate: 5)
  go_to(tab, 1729)
  first = take_picture(tab, "fresh 1729")
  expect sparkling(first, scoop_centers(tab), 4, 4) == [4]
  wait(700ms)
  expect yellow_area(take_picture(tab, "fresh 1729 again")) == yellow_area(first)
  tab.type("Year", "1730")
  expect yellow_area(take_picture(tab, "fresh 1730")) == 0.0
}

test "on a phone in 2001, the white ring is seen whole among the sparkles, with its own inside" {
  browser_only()
  set_time_limit(120s)
  tab = open_for_pictures(window: (390, 900), frame_rate: 5)
  tab.set_reduced_motion(true)
  title = each("The cave", "By drought")
  tab.click(title)
  go_to(tab, 2001)
  picture = take_picture(tab, "fresh ring {title}")
  expect picture.misses(circle_on(tab, [42.0, 46.0]), it => it.is_lit()) == []
  expect picture.misses(circle_on(tab, [37.0, 51.0]), it => it.is_dark()) == []
  expect sparkling(picture, scoop_centers(tab), 2175, 2175) == [2175]
}

test "on a phone, a sparkle that reaches a sign hides none of its words" {
  browser_only()
  set_time_limit(120s)
  tab = open_for_pictures(window: (390, 900), frame_rate: 5)
  tab.set_reduced_motion(true)
  tab.click("By drought")
  tab.click("Lights off")

  // The Long Thirst ends in 1789, so a year later its sign reads the same, with no sparkle near.
  go_to(tab, 1789)
  (words, fresh) = (boxes_on_chart(tab, ".sign .detail")[0], take_picture(tab, "fresh sign"))
  go_to(tab, 1790)
  var points = List<Point>(), letters = List<Point>()
  for x in 0..grid.rounded(words.width) {
    for y in 0..grid.rounded(words.height) {
      points.push(Point(grid.rounded(words.x) + x, grid.rounded(words.y) + y))
    }
  }

  for i, color in take_picture(tab, "stale sign").colors_at(points) {
    if color.blue > 220 { letters.push(points[i]) }
  }

  expect letters.size > 500 and fresh.colors_at(points).any(it => it.red > it.blue)
  expect fresh.misses(letters, it => it.blue > 200) == []
}
