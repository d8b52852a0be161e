// Reads screenshots in a high-contrast theme. The scripts test/high_contrast_*.sh run these.
import test_tabs { BoundingBox, BrowserTab, browser_only, css, wait }
import ./reading { bars_of, scoop_centers }
import ./screenshots {
  Color, Picture, Screenshots, expect_salt_seen, is_in_any, open_for_pictures, sparkle_paint,
  take_picture,
}
import ./settings { Settings }
import ./grid

with test_tabs,
  Screenshots = process("../../test_helpers/screenshots.mjs"),
  Settings = process("../../test_helpers/settings.mjs")

// "light" or "dark". A test can't turn a theme on, so only those scripts have one. Under any other
// `stet test --browser` the card is in its usual colors, and each test returns with nothing to
// check.
fn theme_in_use() -> Text? { Settings.get("HIGH_CONTRAST") }

// From 1 to 21, as WCAG has it. It asks for 3 between a drawing and what's round it.
fn contrast(a: Color, b: Color) -> F64 {
  (max(a.luminance(), b.luminance()) + 0.05) / (min(a.luminance(), b.luminance()) + 0.05)
}

// `page` is the color that the theme has given the card.
data Sight { picture: Picture, page: Color }

fn look_at(tab: BrowserTab, theme: Str, title: Str) -> Sight {
  wait(1s)
  picture = take_picture(tab, "{theme} {title}")
  page = picture.colors_in_window([(5.0, 5.0)])[0]
  expect page.red == page.blue and page.is_dark() == (theme == "dark")
  Sight { picture, page }
}

fn Sight.color_at(self, x: F64, y: F64) -> Color { @picture.colors_in_window([(x, y)])[0] }

fn Sight.middle_of(self, box: BoundingBox) -> Color {
  @color_at(box.x + box.width / 2.0, box.y + box.height / 2.0)
}

fn Sight.stands_out(self, color: Color) -> Bool { contrast(color, @page) >= 3.0 }

// Whether anything on a level line through the box stands out. That may be just its outline.
fn Sight.is_seen(self, box: BoundingBox, down: F64 = 0.5) -> Bool {
  places = List.filled_by(
    grid.rounded(2.0 * box.width) + 5,
    i => (box.x - 1.0 + F64(i) / 2.0, box.y + box.height * down),
  )
  @picture.colors_in_window(places).any(it => @stands_out(it))
}

// The color of a year's bar, at the height of this many scoops.
fn Sight.bar_at(self, tab: BrowserTab, year: Int, scoops: F64) -> Color {
  (bars, tallest) = (tab.bounding_box(css(".bars svg")), bars_of(tab, ".to-come").values().max())
  @color_at(
    bars.x + bars.width * (F64(year - 1726) + 0.5) / 300.0,
    bars.y + bars.height * (1.0 - scoops / F64(tallest else panic("there are no bars"))),
  )
}

test "in 1890, the handle, five bands, six colors, eight links and the years so far are seen" {
  browser_only()
  set_time_limit(120s)
  theme = theme_in_use() else return
  tab = open_for_pictures(window: (1440, 900), frame_rate: 5)
  tab.type("Year", "1890")
  sight = look_at(tab, theme, "way out")

  // The handle is a red disc with a hole, on a line.
  bars = tab.bounding_box(css(".bars svg"))
  x = bars.x + bars.width * (1890.0 - 1726.0) / 299.0
  for color in [sight.color_at(x, bars.y + 3.0), sight.color_at(x + 6.0, bars.y + 22.0)] {
    expect sight.stands_out(color) and color.red > 2 * color.green
  }

  // No bar reaches the top of a band's right end.
  bands = tab.bounding_boxes(css(".drought"))
  expect bands.size == 5
  for band in bands {
    expect sight.is_seen(
      BoundingBox { ..band, x: band.x + band.width - 3.0, width: 3.0 },
      down: 0.04,
    )
    expect contrast(sight.color_at(band.x + band.width - 3.0, band.y + 2.0), sight.page) > 1.25
  }

  links = tab.bounding_boxes(css(".life path"))
  expect links.size == 8
  for link in links {
    expect sight.stands_out(sight.color_at(link.x, link.y + link.height * 0.35))
  }

  (so_far, to_come) = (sight.bar_at(tab, 1835, 3.0), sight.bar_at(tab, 1945, 3.0))
  expect sight.stands_out(to_come)
  expect contrast(so_far, sight.page) > 2.0 * contrast(to_come, sight.page)

  // The key's colors are matched with the salt's.
  tab.type("Year", "2025")
  tab.click("Lights off")
  (dug, paint) = (look_at(tab, theme, "dug"), sparkle_paint(tab))
  expect dug.picture.key == sight.picture.key
  expect_salt_seen(dug.picture, scoop_centers(tab), it => if is_in_any(it, paint) {
    []
  } else {
    [it]
  })
}

test "in Onward, her line's part of a bar can be told from the rest, and Bright from Darker" {
  browser_only()
  set_time_limit(120s)
  theme = theme_in_use() else return
  tab = open_for_pictures(window: (1440, 900), frame_rate: 5)
  tab.click("Onward")
  tab.click("Ekua")
  tab.type("Year", "1890")
  sight = look_at(tab, theme, "onward")

  // The handle covers the bars round 1890, but not 1884's.
  (hers, all) = (bars_of(tab, ".hers")[1884], bars_of(tab, ".past")[1884])
  (her_part, rest) = (sight.bar_at(tab, 1884, 2.0), sight.bar_at(tab, 1884, F64(hers + all) / 2.0))
  expect contrast(her_part, rest) >= 3.0 and her_part.red > 2 * her_part.green
  to_come = sight.bar_at(tab, 1945, 3.0)
  expect [her_part, rest].all(it => contrast(it, sight.page) > contrast(to_come, sight.page))

  [bright, darker] = tab.bounding_boxes(css(".brightness .swatch")).map(it => sight.middle_of(it))
    else panic("there are two")
  expect bright.luminance() > darker.luminance() and contrast(bright, darker) >= 3.0
}

test "every mark in the key, the timeline and the pass stands out, and so does what's selected" {
  browser_only()
  set_time_limit(120s)
  theme = theme_in_use() else return
  (direction, width) = each(("Way out", 1440), ("Onward", 1440), ("Onward", 390))
  tab = open_for_pictures(window: (width, 900), frame_rate: 5)
  tab.click("Ekua")
  tab.click(direction)
  tab.resize(width, 1500, pixel_ratio: if width == 390 { 5.0 } else { 3.0 })
  sight = look_at(tab, theme, "marks {direction} {width}")
  marks = tab.bounding_boxes(css("#deck :is(.swatch, .fresh svg, .drought, aside :is(rect, path))"))
  expect marks.size > 20
  expect marks.filter(mark => not [0.1, 0.35, 0.5].any(it => sight.is_seen(mark, down: it))) == []

  for box in tab.bounding_boxes(css("#deck :is([aria-selected=true], [aria-pressed=true])")) {
    expect sight.stands_out(sight.color_at(box.x + box.width / 2.0, box.y + 5.0))
  }
}
