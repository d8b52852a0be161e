// Measures the tabs, the key and the pass at the browser's font size. The scripts
// test/font_size_*.sh run these.
import test_tabs { BoundingBox, BrowserTab, browser_only, css }
import ./opening { open_on_touch_screen }
import ./settings { Settings }
import ./grid

with test_tabs, Settings = process("../../test_helpers/settings.mjs")

fn font_size() -> F64 { Settings.get("FONT_SIZE")?.to_float() else 16.0 }

// The bars are 2.8rem tall.
fn expect_font_size_taken_up(tab: BrowserTab) {
  expect (tab.bounding_box(css(".bars")).height / 2.8).round() == font_size()
}

// Each match holds all that's in it, and is between the sides of what's round it.
fn expect_whole(tab: BrowserTab, selector: Str, within: Str = "html") {
  outer = tab.bounding_box(css(within))
  for box in tab.bounding_boxes(css(selector)) {
    expect outer.x <= box.x and box.x + box.width <= outer.x + outer.width
  }

  expect not tab.overflows_horizontally(css(selector))
}

fn line_count(tab: BrowserTab, selector: Str) -> Int {
  Set.of(tab.bounding_boxes(css(selector)).map(it => it.y.to_int())).size
}

test "on a phone, the five tabs, the six families, the weather and Lights off are whole" {
  browser_only()
  set_time_limit(120s)
  (width, height) = each((390, 800), (320, 640))
  tab = open_on_touch_screen(window: (width, height), reduced_motion: true)
  expect_font_size_taken_up(tab)
  expect tab.count(css("[role=tab], .families > span, .families .swatch")) == 17
  expect_whole(tab, "[role=tab], .families > span, .families .swatch")
  expect tab.texts(css("dl > :last-child dd, .buttons .ghost")) == ["The Turbulence", "Lights off"]
  expect_whole(tab, "dl > :last-child dd, .buttons .ghost", within: ".ticket")
  expect not tab.overflows_horizontally(css("html"))

  // They wrap only where they must, and don't shrink to fit.
  if width == 390 {
    for selector in ["[role=tab]", ".families > span"] {
      expect (line_count(tab, selector) == 1) == (font_size() == 16.0)
    }
  }

  tab.tap("Seating plan")
  expect tab.texts(css("[role=tab][aria-selected=true]")) == ["Seating plan"]
  expect tab.count(css(".backdrop:not(.away) .fuselage")) > 0
}

// Every smallest part of the tabs, the key and the pass. Only the ticket's are in a box of their
// own.
const ticket_parts = ".ticket :is(h2 span, p, dt, dd, button)"

const parts = "[role=tab], .key .unit, .families > span, .fresh, .brightness > span, "
  + "aside .segmented button, {ticket_parts}, :is(.lessons, .pupils) > :not(ol), "
  + "aside li :is(.order, .name, .life, .dates, .portion, .count)"

// Neighbors share an edge, give or take the browser's rounding.
fn inside_of(box: BoundingBox) -> BoundingBox {
  BoundingBox { x: box.x + 0.5, y: box.y + 0.5, width: box.width - 1.0, height: box.height - 1.0 }
}

fn expect_all_whole(tab: BrowserTab) {
  expect_whole(tab, parts)
  expect_whole(tab, ticket_parts, within: ".ticket")
  expect not tab.overflows_horizontally(css("html, .key, .ticket, aside li"))
  boxes = tab.bounding_boxes(css(parts)).map(inside_of)
  for i, box in boxes { expect boxes[..i].filter(it => it.overlaps(box)) == [] }

  // Nothing makes room by shrinking: not the words, and not a bar down to a sliver.
  for box in tab.bounding_boxes(css(".families > span, aside :is(h2, dd, .name)")) {
    expect box.height >= 0.9 * font_size()
  }

  if tab.count(css(".life, .portion")) > 0 {
    expect tab.bounding_boxes(css(".life, .portion")).all(it => it.width >= 64.0)
  }
}

test "at any width, whatever the pass says, no part of the tabs, key or pass is cut or covered" {
  browser_only()
  set_time_limit(120s)

  // These have the longest name, weather, heading and rows.
  (name, year, button) = each(
    ("Barika", "1786", "Way out"),
    ("Barika", "2025", "Way out"),
    ("Constance", "2025", "Onward"),
    ("Chausiku", "2025", "Onward"),
    ("Barika", "2025", "Lights off"),
  )

  tab = open_on_touch_screen(window: (320, 640), reduced_motion: true)
  expect_font_size_taken_up(tab)
  if name != "Barika" { tab.click(name) }
  tab.type("Year", year)
  tab.click(button)

  // The layout changes at 20, 40 and 64rem, and is tightest just past each.
  changes = [20.0, 40.0, 64.0].map(rems => grid.rounded(rems * font_size()))
  for width in [320, 350, 390, 440, 560] + changes {
    tab.resize(width, 640)
    expect_all_whole(tab)
  }
}
