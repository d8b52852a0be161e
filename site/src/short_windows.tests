// In a short window, only part of the chart is on the screen.
import test_tabs { BrowserTab, css, open_blank_tab, wait }

with test_tabs

fn open_card(width: Int, height: Int) -> BrowserTab {
  tab = open_blank_tab()
  tab.add_touch_screen()
  tab.resize(width, height)
  tab.visit("/")
  tab.set_frame_rate(5)
  tab
}

// A box leaves out its outline, which reaches 10 of the chart's units further on a wide ring.
fn are_ring_and_tag_on_screen(tab: BrowserTab, height: Int) -> Bool {
  (chart, boxes) = (tab.bounding_box(css("#chart")), tab.bounding_boxes(css("#followed, .eater")))
  outline = 10.0 * chart.width / 2240.0
  boxes.size == 2 and boxes.all(it => outline <= it.y and it.y + it.height + outline <= F64(height))
}

test "on a phone held sideways, Ekua's ring and tag are on the screen once she's chosen" {
  tab = open_card(844, 390)
  tab.tap("Ekua")
  wait(1s)
  expect tab.texts(css(".ticket h2 span, .eater")) == ["4 Ekua", "Scoop 422", "Following"]
  expect are_ring_and_tag_on_screen(tab, 390)
}

test "on a phone held sideways, so are Emeline's after Light all their names" {
  (width, height) = each((844, 390), (667, 375))
  tab = open_card(width, height)
  tab.tap("Light all their names")
  wait(1s)
  expect tab.texts(css(".ticket h2 span, .eater")) == ["15 Emeline", "Scoop 2,563", "Following"]
  expect are_ring_and_tag_on_screen(tab, height)
}
