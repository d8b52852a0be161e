// Reads the sparkles in screenshots. test/fresh_pictures.sh runs these.
import test_tabs { BrowserTab, browser_only, css, wait }
import ./grid { Point }
import ./measuring { boxes_on_chart }
import ./pictures { Screenshots, open_card, take_picture }

with test_tabs, Screenshots = process("screenshots.mjs")

fn go_to(tab: BrowserTab, year: Int) {
  tab.type("Year", "{year}")
  wait(1s)
}

test "on a phone, a sparkle that reaches a sign hides none of its words" {
  browser_only()
  set_time_limit(120s)
  tab = open_card(width: 390)
  tab.set_reduced_motion(true)
  tab.click("By drought")
  tab.click("Lights off")

  // The Long Thirst ends in 1789, so a year later its sign reads the same, with no sparkle near.
  go_to(tab, 1789)
  (words, fresh) = (boxes_on_chart(tab, ".sign .detail")[0], take_picture(tab, "fresh sign"))
  go_to(tab, 1790)
  var points = List<Point>(), letters = List<Point>()
  for x in 0..grid.rounded(words.width) {
    for y in 0..grid.rounded(words.height) {
      points.push(Point(grid.rounded(words.x) + x, grid.rounded(words.y) + y))
    }
  }

  for i, color in take_picture(tab, "stale sign").colors_at(points) {
    if color.blue > 220 { letters.push(points[i]) }
  }

  expect letters.size > 500 and fresh.colors_at(points).any(it => it.red > it.blue)
  expect fresh.misses(letters, it => it.blue > 200) == []
}
