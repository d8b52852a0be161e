import test_tabs { BrowserTab, css, open_tab, wait }
import ./grid { Point }
import ./reading { click_on_chart }

with test_tabs

// The frame shows the middle sixteenth of the chart, and the followed scoop is in it.
fn open_zoomed_card() -> BrowserTab {
  tab = open_tab("/")
  tab.resize(1440, 900)
  tab.set_frame_rate(5)
  for _ in 0..2 { tab.click("Zoom in") }
  wait(1s)
  click_on_chart(tab, Point(1120, 600))
  tab
}

fn is_in_frame(tab: BrowserTab, selector: Str) -> Bool {
  (frame, box) = (tab.bounding_box(css(".zoomable-frame")), tab.bounding_box(css(selector)))
  frame.x <= box.x + box.width / 2.0 <= frame.x + frame.width
    and frame.y <= box.y + box.height / 2.0 <= frame.y + frame.height
}

test "a scoop that was picked on a zoomed chart stays in sight for the whole of its walk" {
  set_time_limit(120s)
  tab = open_zoomed_card()
  tab.click("By drought")
  for _ in 0..7 {
    wait(1s)
    expect is_in_frame(tab, "#followed")
  }
}
