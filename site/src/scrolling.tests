// In a short window, only part of the chart is on the screen.
import test_tabs { BrowserTab, css, wait }
import ./invention { invented }
import ./measuring { scrolled }
import ./opening { open_on_touch_screen }
import ./reading { pass_heading }

with test_tabs

// A box leaves out its outline, which reaches 10 of the chart's units further on a wide ring.
fn are_ring_and_tag_on_screen(tab: BrowserTab, height: Int) -> Bool {
  (chart, boxes) = (tab.bounding_box(css("#chart")), tab.bounding_boxes(css("#followed, .eater")))
  outline = 10.0 * chart.width / 2240.0
  boxes.size == 2 and boxes.all(it => outline <= it.y and it.y + it.height + outline <= F64(height))
}

test "on a phone held sideways, Ekua's ring and tag are on the screen once she's chosen" {
  tab = open_on_touch_screen(window: (844, 390), frame_rate: 5)
  tab.tap("Ekua")
  wait(1s)
  expect tab.texts(css(".ticket h2 span, .eater")) == ["4 Ekua", "Scoop 422", "Following"]
  expect are_ring_and_tag_on_screen(tab, 390)
}

test "on a phone held sideways, so are Emeline's after Light all their names" {
  (width, height) = each((844, 390), (667, 375))
  tab = open_on_touch_screen(window: (width, height), frame_rate: 5)
  tab.tap("Light all their names")
  wait(1s)
  expect tab.texts(css(".ticket h2 span, .eater")) == ["15 Emeline", "Scoop 2,563", "Following"]
  expect are_ring_and_tag_on_screen(tab, height)
}

test "every passenger's ring and tag are on the screen once she's chosen, in each arrangement" {
  set_time_limit(240s)
  (title, width, height) = each(
    ("The cave", 844, 390),
    ("By family", 667, 375),
    ("By drought", 568, 320),
    ("By tusk", 1440, 320),
    ("Seating plan", 1023, 320),
  )

  tab = open_on_touch_screen(window: (width, height), frame_rate: 5)
  tab.set_reduced_motion(true)
  tab.click(title)
  tab.type("Rows per page", "100")
  var lost = List<Text>()
  for elephant in invented.herd.members {
    tab.press_in(css("tbody button", text: elephant.name), "enter")
    if not are_ring_and_tag_on_screen(tab, height) { lost.push(elephant.name) }
  }

  expect lost == []
}

test "whatever was still moving when a scoop was picked, its ring and tag end up on the screen" {
  set_time_limit(120s)
  (year, controls): (Text, List<Text>) = each(
    ("2025", ["By tusk", "Light all their names"]),
    ("1750", ["Seating plan", "Zoom in", "Show the first fork"]),
    ("1750", ["By drought", "Zoom in", "Show her salt"]),
    ("1750", ["Onward", "By family", "Seating plan", "Flora"]),
    ("1980", ["Zoom in", "Zoom in", "Play", "Faye"]),
  )

  tab = open_on_touch_screen(window: (900, 320), frame_rate: 5)
  tab.type("Year", year)
  for control in controls {
    wait(1s)
    tab.click(control)
  }

  wait(8s)
  expect are_ring_and_tag_on_screen(tab, 320)
}

// This returns a second after she's chosen, when her scoop is still walking.
fn choose_ekua_during_a_walk() -> BrowserTab {
  tab = open_on_touch_screen(window: (844, 390), frame_rate: 5)
  tab.click("By tusk")
  tab.click("Ekua")
  wait(1s)
  tab
}

test "a reader who scrolls away during the walk isn't pulled back" {
  set_time_limit(120s)
  tab = choose_ekua_during_a_walk()
  tab.scroll_by(css("#chart"), 0.0, 900.0)
  wait(400ms)
  deck = tab.bounding_box(css("#deck"))
  wait(6s)
  expect deck.y < -800.0 and tab.bounding_box(css("#deck")).y == deck.y
}

test "left alone, the page scrolls further down as the chosen scoop walks" {
  set_time_limit(120s)
  tab = choose_ekua_during_a_walk()
  before = scrolled(tab)
  wait(6s)
  expect pass_heading(tab) == ["Scoop 422", "Following"]
  expect scrolled(tab) > before and are_ring_and_tag_on_screen(tab, 390)
}

test "the page lets go of a walking scoop if the reader zooms in or follows another" {
  set_time_limit(120s)
  tab = choose_ekua_during_a_walk()

  // A real click may scroll to its button, which is itself enough to make the page let go. A bare
  // event doesn't.
  (button, is_real) = (each("Zoom in", "Later scoop"), each(true, false))
  if is_real { tab.click(button) } else { tab.fire_event(button, "click") }
  before = scrolled(tab)
  wait(6s)
  expect scrolled(tab) == before
}

test "where the whole chart fits, choosing a passenger brings the tabs to the top" {
  tab = open_on_touch_screen(window: (1440, 900), frame_rate: 5)
  for _ in 0..2 { tab.click("Zoom in") }
  tab.click("Faye")
  wait(1s)
  expect tab.bounding_box(css("#deck")).y.abs() < 1.0
}
