import test_tabs { css }
import ./grid { Point }
import ./invention { invented }
import ./landmarks { door, each_tab_title, tab_titles }
import ./opening { open_card }
import ./reading { all_salt, hollowed_cells, lines_of, ring_center, salt_of }

with test_tabs

test "the hollowed area equals the salt eaten, in every arrangement" {
  set_time_limit(120s)
  tab = open_card(reduced_motion: true)
  tab.click(each_tab_title())
  for (year, eaten) in [("1726", 1.0), ("1784", 101.0), ("2025", 2563.0)] {
    tab.type("Year", year)
    expect hollowed_cells(tab) == eaten
  }
}

test "the tusk signs count the scoops that are drawn on their side of the aisle" {
  tab = open_card(reduced_motion: true)
  tab.click("By tusk")
  tab.type("Year", "1950")

  eaten =
    invented.scoops.filter(it => it.year <= 1950).map(it => invented.herd.members[it.eater].tusk)
  (left, right) = (eaten.count(it => it == :left), eaten.count(it => it == :right))
  expect tab.texts(css(".sign .title")) == ["Left tusk", "No preference", "Right tusk"]
  expect tab.texts(css(".sign .detail"))
    == [left, eaten.size - left - right, right].map(n => "{n} scoops")

  drawn = all_salt(tab).map(it => it.center).filter(it => it.x < 1700)
  expect drawn.count(it => it.y < 648) == left and drawn.count(it => it.y > 648) == right
}

test "in a chamber, the same elephants are named and the lights take the aisles" {
  tab = open_card(reduced_motion: true)
  names = tab.texts(css(".name-tag"))
  tab.click("By family")
  expect tab.texts(css(".name-tag")) == names and names.size == 15
  expect lines_of(tab, "#lights") == [[ring_center(tab), Point(1295, 420), Point(1067, 648), door]]

  side_lights = lines_of(tab, "#side-lights")
  expect side_lights.size == 14 and salt_of(tab, 0).any(it => side_lights[13].last() == it.center)
}

test "the followed scoop sits in the seat that its boarding pass gives" {
  tab = open_card(reduced_motion: true)
  tab.click(css(".lessons li:nth-child(2) button"))
  tab.click("Seating plan")
  expect tab.texts(css(".seat")) == ["Seat 2C"]

  row_x = tab.attribute(css("#chart text", text: "2"), "x")?.to_int() else 0
  letter_y = tab.attribute(css("#chart text", text: "C"), "y")?.to_int() else 0
  expect (ring_center(tab).x - row_x).abs() <= 42 and (ring_center(tab).y - letter_y).abs() <= 50
}

test "the key's six families share a line, which at 1280 by 640 is its first" {
  set_time_limit(120s)
  tab = open_card()
  for (width, height) in [
    (320, 640), (390, 800), (700, 900), (1024, 768), (1440, 900), (1280, 640),
  ] {
    tab.resize(width, height)
    (key, families) =
      (tab.bounding_box(css(".key")), tab.bounding_boxes(css(".key [class^=family]")))
    expect families.size == 6 and families.all(it => it.y == families[0].y and it.height < 24.0)
    expect families[5].x + families[5].width <= key.x + key.width
  }

  expect tab.bounding_box(css(".key .unit")).y == tab.bounding_box(css(".key .family-fig")).y

  tab.click("Onward")
  expect tab.bounding_box(css(".key .family-acacia")).y
    == tab.bounding_box(css(".key .family-fig")).y
}

test "flipping the switch moves neither it nor the timeline, in any window or arrangement" {
  set_time_limit(120s)
  (width, height) = each((320, 640), (390, 800), (600, 900), (820, 1100), (1280, 640), (1440, 900))
  tab = open_card(window: (width, height), reduced_motion: true)
  tab.type("Year", "1730")
  for title in tab_titles {
    tab.click(title)

    // This scrolls to the switch, as a reader would have to.
    tab.click("Way out")
    places = tab.bounding_boxes(css("#chart, .timeline, aside .segmented"))
    expect places.size == 3
    for direction in ["Onward", "Way out"] {
      tab.click(direction)
      expect tab.bounding_boxes(css("#chart, .timeline, aside .segmented")) == places
    }
  }
}
