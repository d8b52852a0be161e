// Measures the tabs, the key and the pass at the browser's font size. The scripts
// test/font_size_*.sh run these.
import test_tabs { BoundingBox, BrowserTab, browser_only, css, open_blank_tab }
import ./settings { Settings }

with test_tabs, Settings = process("settings.mjs")

fn font_size() -> F64 { Settings.get("FONT_SIZE")?.to_float() else 16.0 }

fn open_phone(width: Int, height: Int) -> BrowserTab {
  tab = open_blank_tab()
  tab.add_touch_screen()
  tab.resize(width, height)
  tab.set_reduced_motion(true)
  tab.visit("/")

  // The bars are 2.8rem tall.
  expect (tab.bounding_box(css(".bars")).height / 2.8).round() == font_size()
  tab
}

// Each match holds all that's in it, and is between the sides of what's round it.
fn expect_whole(tab: BrowserTab, selector: Str, within: Str = "html") {
  outer = tab.bounding_box(css(within))
  for box in tab.bounding_boxes(css(selector)) {
    expect outer.x <= box.x and box.x + box.width <= outer.x + outer.width
  }

  expect not tab.overflows_horizontally(css(selector))
}

fn line_count(tab: BrowserTab, selector: Str) -> Int {
  Set.of(tab.bounding_boxes(css(selector)).map(it => it.y.to_int())).size
}

test "on a phone, the five tabs, the six families, the weather and Lights off are whole" {
  browser_only()
  set_time_limit(120s)
  (width, height) = each((390, 800), (320, 640))
  tab = open_phone(width, height)
  expect tab.count(css("[role=tab], .families > span, .families .swatch")) == 17
  expect_whole(tab, "[role=tab], .families > span, .families .swatch")
  expect tab.texts(css("dl > :last-child dd, .buttons .ghost")) == ["The Turbulence", "Lights off"]
  expect_whole(tab, "dl > :last-child dd, .buttons .ghost", within: ".ticket")
  expect not tab.overflows_horizontally(css("html"))

  // They wrap only where they must, and don't shrink to fit.
  if width == 390 {
    for selector in ["[role=tab]", ".families > span"] {
      expect (line_count(tab, selector) == 1) == (font_size() == 16.0)
    }
  }

  tab.tap("Seating plan")
  expect tab.texts(css("[role=tab][aria-selected=true]")) == ["Seating plan"]
  expect tab.count(css(".backdrop:not(.away) .fuselage")) > 0
}
