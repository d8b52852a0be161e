import test_tabs { css }
import ./landmarks { tab_titles }
import ./opening { open_card }

with test_tabs

test "the key's six families share a line, which at 1280 by 640 is its first" {
  set_time_limit(120s)
  tab = open_card()
  for (width, height) in [
    (320, 640), (390, 800), (700, 900), (1024, 768), (1440, 900), (1280, 640),
  ] {
    tab.resize(width, height)
    (key, families) =
      (tab.bounding_box(css(".key")), tab.bounding_boxes(css(".key [class^=family]")))
    expect families.size == 6 and families.all(it => it.y == families[0].y and it.height < 24.0)
    expect families[5].x + families[5].width <= key.x + key.width
  }

  expect tab.bounding_box(css(".key .unit")).y == tab.bounding_box(css(".key .family-fig")).y

  tab.click("Onward")
  expect tab.bounding_box(css(".key .family-acacia")).y
    == tab.bounding_box(css(".key .family-fig")).y
}

test "flipping the switch moves neither it nor the timeline, in any window or arrangement" {
  set_time_limit(120s)
  (width, height) = each((320, 640), (390, 800), (600, 900), (820, 1100), (1280, 640), (1440, 900))
  tab = open_card(window: (width, height), reduced_motion: true)
  tab.type("Year", "1730")
  for title in tab_titles {
    tab.click(title)

    // This scrolls to the switch, as a reader would have to.
    tab.click("Way out")
    places = tab.bounding_boxes(css("#chart, .timeline, aside .segmented"))
    expect places.size == 3
    for direction in ["Onward", "Way out"] {
      tab.click(direction)
      expect tab.bounding_boxes(css("#chart, .timeline, aside .segmented")) == places
    }
  }
}
