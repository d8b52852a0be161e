import test_tabs { css, open_blank_tab, open_tab, wait }
import ./grid { Point }
import ./reading { hollowed_cells, ring_center }

with test_tabs

test "the card says plainly that its data is invented" {
  expect open_tab("/").is_visible("All data on this card is invented.")
}

test "the cave that's drawn has the area of the salt that was eaten" {
  expect hollowed_cells(open_tab("/")) == 2563.0
}

test "on a phone the card fits, its names can be read, and a tap follows a scoop" {
  tab = open_blank_tab()
  tab.add_touch_screen()
  tab.resize(360, 740)
  tab.visit("/")
  expect not tab.overflows_horizontally(css("html"))
  tags = tab.bounding_boxes(css(".name-tag"))
  expect tags.size == 15
  for i, tag in tags {
    expect tag.height > 11.0 and not tags[..i].any(it => it.overlaps(tag))
  }

  tab.finger_down(css("#chart"), 100.0, 648.0)
  tab.finger_up()
  wait(1s)
  expect ring_center(tab) == Point(196, 648)
}

test "nothing that's clicked or typed at random breaks the card" {
  set_time_limit(120s)
  tab = open_tab("/")
  tab.set_frame_rate(4)
  tab.run_random_steps(40)
}
