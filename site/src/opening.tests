// Opens the card for a page test. Whatever a call doesn't name is left as the test browser has it.
import test_tabs { BrowserTab, open_blank_tab, open_tab }

// A low frame rate makes a walk quick to test, and reduced motion skips it.
pub fn open_card(
  window: (Int, Int)? = none,
  pixel_ratio: F64 = 1.0,
  frame_rate: Int? = none,
  reduced_motion: Bool = false,
) -> BrowserTab {
  tab = open_tab("/")
  if window is some((width, height)) { tab.resize(width, height, pixel_ratio: pixel_ratio) }
  if frame_rate is some(rate) { tab.set_frame_rate(rate) }
  if reduced_motion { tab.set_reduced_motion(true) }
  tab
}

// A touch screen has to be there before the card loads.
pub fn open_on_touch_screen(
  window: (Int, Int),
  frame_rate: Int? = none,
  reduced_motion: Bool = false,
) -> BrowserTab {
  tab = open_blank_tab()
  tab.add_touch_screen()
  tab.resize(window.0, window.1)
  if reduced_motion { tab.set_reduced_motion(true) }
  tab.visit("/")
  if frame_rate is some(rate) { tab.set_frame_rate(rate) }
  tab
}
