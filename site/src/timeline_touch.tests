// A finger on the timeline either picks a year or scrolls the page.
import test_tabs { BrowserTab, css, wait }
import ./grid
import ./measuring { scrolled }
import ./opening { open_on_touch_screen }
import ./reading { pass_heading }

with test_tabs

// `x` is from the screen's left, and `rise` is from the middle of the slider.
fn put_finger(tab: BrowserTab, x: F64) {
  slider = tab.bounding_box("Year")
  tab.finger_down("Year", x - slider.x, slider.height / 2.0)
}

fn move_finger(tab: BrowserTab, x: F64, rise: F64 = 0.0) {
  slider = tab.bounding_box("Year")
  tab.finger_move("Year", x - slider.x, slider.height / 2.0 - rise)
}

// The handle has to agree with the rest of the card.
fn year_on(tab: BrowserTab) -> Int {
  expect tab.texts(css("#year")) == [tab.value("Year")]
  tab.value("Year").to_int() else panic("not a year")
}

test "a swipe up from the timeline scrolls the page, and leaves the year and the pass" {
  tab = open_on_touch_screen(window: (390, 800))
  put_finger(tab, 120.0)
  move_finger(tab, 120.0, rise: 290.0)
  tab.finger_up()
  expect scrolled(tab) > 200.0 and year_on(tab) == 2025
  expect pass_heading(tab) == ["Scoop 2,175", "Following"]
}

test "the years play on through a swipe up from the timeline" {
  set_time_limit(120s)
  tab = open_on_touch_screen(window: (390, 800))
  tab.tap("Play")
  wait(1020ms)
  put_finger(tab, 120.0)
  wait(200ms)
  move_finger(tab, 120.0, rise: 290.0)
  tab.finger_up()
  expect scrolled(tab) > 200.0 and tab.is_visible("Pause")
  reached = year_on(tab)
  wait(500ms)
  expect 1750 <= reached <= 1760 and year_on(tab) == reached + 10
}

test "a tap on the timeline picks a year, and so does each move of a sideways drag" {
  tab = open_on_touch_screen(window: (390, 800))
  put_finger(tab, 120.0)
  tab.finger_up()
  expect year_on(tab) == 1814

  put_finger(tab, 120.0)
  move_finger(tab, 185.0)
  expect year_on(tab) == 1867
  move_finger(tab, 250.0)
  expect year_on(tab) == 1920
  tab.finger_up()
  expect year_on(tab) == 1920 and scrolled(tab) == 0.0
}

test "a tap on the timeline takes over from Play" {
  tab = open_on_touch_screen(window: (390, 800))
  tab.tap("Play")
  wait(1s)
  expect tab.is_visible("Pause")
  put_finger(tab, 120.0)
  tab.finger_up()
  expect year_on(tab) == 1814
  wait(1s)
  expect year_on(tab) == 1814 and tab.is_visible("Play")
}

fn year_under(tab: BrowserTab, x: F64) -> Int {
  bars = tab.bounding_box(css(".bars"))
  1726 + grid.rounded((x - bars.x) / bars.width * 299.0)
}

test "whichever way a finger goes, it either scrolls the page or picks the year under it" {
  set_time_limit(120s)

  // A thumb may roll a little to one side before it sets off.
  (start, roll) = each((120.0, 0.0), (260.0, 9.0))
  tab = open_on_touch_screen(window: (390, 800))
  tab.type("Year", "1750")
  tab.scroll_by(css("h1"), 0.0, 300.0)
  wait(1s)
  var scrolls = 0
  for (across, rise) in [
    (0.0, 80.0), (40.0, 80.0), (80.0, 80.0), (80.0, 70.0), (80.0, 0.0), (80.0, -40.0), (0.0, -80.0),
    (-80.0, -80.0), (-80.0, -70.0), (-80.0, 0.0), (-70.0, 80.0), (3.0, 4.0), (0.0, 0.0),
  ] {
    (before, end) = (scrolled(tab), start + roll + across)
    put_finger(tab, start)
    move_finger(tab, start + roll)
    expect year_on(tab) == 1750
    move_finger(tab, end, rise: rise)
    tab.finger_up()
    wait(1s)
    if scrolled(tab) != before {
      scrolls += 1
      expect year_on(tab) == 1750
    } else {
      // A finger that barely moves has tapped where it landed.
      expect year_on(tab) == year_under(tab, if across.abs() < 5.0 { start } else { end })
    }

    // The slider has to go on working without a finger.
    tab.type("Year", "1750")
    expect year_on(tab) == 1750
    tab.press_in("Year", "right")
    expect year_on(tab) == 1751
    tab.press_in("Year", "left")
  }

  expect 4 <= scrolls <= 7
}

test "a touch that's interrupted picks no year, and the mouse and the keys still do" {
  tab = open_on_touch_screen(window: (390, 800))
  put_finger(tab, 120.0)
  tab.cancel_touch()
  expect year_on(tab) == 2025
  tab.press_in("Year", "left")
  expect year_on(tab) == 2024
  tab.point_at("Year", 250.0 - tab.bounding_box("Year").x, 20.0)
  tab.pointer_down()
  expect year_on(tab) == 1920
}
