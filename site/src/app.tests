import test_tabs { css, wait }
import ./landmarks { door }
import ./opening { open_card, open_on_touch_screen }
import ./reading { ring_center }

with test_tabs

test "the card says plainly that its data is invented" {
  expect open_card().is_visible("All data on this card is invented.")
}

test "on a phone the card fits, its names can be read, and a tap follows a scoop" {
  tab = open_on_touch_screen(window: (360, 740))
  expect not tab.overflows_horizontally(css("html"))
  tags = tab.bounding_boxes(css(".name-tag"))
  expect tags.size == 15
  for i, tag in tags {
    expect tag.height > 11.0 and not tags[..i].any(it => it.overlaps(tag))
  }

  tab.finger_down(css("#chart"), 100.0, 648.0)
  tab.finger_up()
  wait(1s)
  expect ring_center(tab) == door
}

test "on a phone Onward fits too, and taps walk down the tree and back" {
  set_time_limit(120s)
  tab = open_on_touch_screen(window: (360, 740))
  tab.tap("Onward")
  tab.tap("Carol")
  wait(1s)
  for (control, eater) in [
    (css(".pupils li button"), "Chausiku"),
    (css(".pupils li:last-child button"), "Constance"),
    ("Back to Chausiku", "Chausiku"),
  ] {
    tab.tap(control)
    wait(1s)
    expect tab.texts(css("#eaten-by strong")) == [eater]
    expect not tab.overflows_horizontally(css("html"))
    expect tab.bounding_boxes(css(".pupils :is(.name, .count)")).all(it => it.x + it.width <= 360.0)
  }
}

test "nothing that's clicked or typed at random breaks the card" {
  set_time_limit(120s)
  tab = open_card(frame_rate: 4)
  if each(false, true) { tab.click("Onward") }
  tab.run_random_steps(40)
}

test "Escape closes whatever has popped up, and only the next one turns the lights off" {
  set_time_limit(120s)
  tab = open_card()
  menus = tab.texts(css("[popovertarget]")).map(label => css("[popovertarget]", text: label))

  // Tabbing on from "Lights off" brings up the first teacher's tooltip.
  openers = menus.map(menu => (menu, "enter")) + [("Lights off", "tab")]
  expect menus.size >= 3
  for (control, key) in openers {
    tab.press_in(control, key)
    wait(1s)
    expect tab.texts(css(":popover-open")).count(it => not it.is_empty()) == 1
    tab.press("escape")
    expect tab.count(css(":popover-open")) == 0 and tab.count(css("#lights, #followed")) == 2
    tab.press("escape")
    expect tab.count(css("#lights, #followed")) == 0
    tab.press_in("Follow the latest scoop", "enter")
  }
}
