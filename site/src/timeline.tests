import test_tabs { css, wait }
import ./opening { open_card }
import ./reading { bars_of, hollowed_cells }

with test_tabs

test "the cave begins as one scoop" {
  tab = open_card()
  expect tab.texts(css("#tally")) == ["2,563 scoops, 90 elephants"]
  tab.type("Year", "1726")
  expect tab.texts(css("#year, #tally")) == ["1726", "1 scoop, 1 elephant"]
  expect hollowed_cells(tab) == 1.0
}

test "an elephant is counted from her first visit" {
  tab = open_card()
  tab.type("Year", "1751")
  expect tab.texts(css("#tally"))[0].ends_with(", 1 elephant")
  tab.type("Year", "1752")
  expect tab.texts(css("#tally"))[0].ends_with(", 2 elephants")
}

test "the line under the totals counts that year's scoops, and each of their eaters once" {
  tab = open_card()
  expect tab.texts(css(".now span")) == ["2,563 scoops, 90 elephants", "11 fresh, by 11 elephants"]
  tab.type("Year", "1890")
  expect tab.texts(css("#fresh-tally")) == ["17 fresh, by 14 elephants"]
  tab.type("Year", "1730")
  expect tab.texts(css(".now span")) == ["4 scoops, 1 elephant", "Nobody came this year"]
}

test "the slider stays still as the words under the year change, and they keep off it" {
  set_time_limit(120s)
  tab = open_card()
  for (width, height) in [(320, 640), (390, 800), (820, 1100), (1280, 640), (1440, 900)] {
    tab.resize(width, height)
    tab.type("Year", "2025")
    slider = tab.bounding_box("Year")
    for year in ["1729", "1730", "2001"] {
      tab.type("Year", year)
      (totals, line) = (tab.bounding_box(css("#tally")), tab.bounding_box(css("#fresh-tally")))
      expect tab.bounding_box("Year") == slider and not line.overlaps(slider)
      expect line.y > totals.y and line.height == totals.height
      expect not tab.overflows_horizontally(css(".now"))
    }
  }
}

test "a drought's band covers just its own years" {
  tab = open_card()
  tab.type("Year", "1943")
  (bars, band) = (tab.bounding_box(css(".bars")), tab.bounding_box(css(".drought.current")))
  expect ((band.x - bars.x) / bars.width * 300.0).round() == F64(1943 - 1726)
  expect (band.width / bars.width * 300.0).round() == 4.0
}

test "in any year, the cave and the dark bars both add up to the salt eaten so far" {
  tab = open_card()
  for year in [1779, 1894, 1895] {
    tab.type("Year", "{year}")
    eaten = invented.scoops.count(it => it.year <= year)
    expect hollowed_cells(tab) == F64(eaten)

    bars = bars_of(tab, ".past")
    expect bars.size == year - 1725 and bars.values().sum() == eaten
  }
}

test "a drought is marked while the slider is in it" {
  tab = open_card()
  tab.type("Year", "1894")
  expect tab.texts(css(".drought.current")) == ["The Great Delay"]
  tab.type("Year", "1895")
  expect tab.count(css(".drought.current")) == 0
}

test "Play starts over from the end, can be paused, and stops at the last year" {
  set_time_limit(120s)
  tab = open_card()
  tab.click("Play")
  wait(1020ms)
  tab.click("Pause")
  wait(1s)
  expect tab.value("Year") == "1746"
  tab.click("Play")
  wait(520ms)
  expect tab.value("Year") == "1756"
  wait(20s)
  expect tab.value("Year") == "2025" and tab.is_visible("Play")
}

test "dragging the slider takes over from Play" {
  tab = open_card()
  tab.click("Play")
  wait(300ms)
  tab.type("Year", "1900")
  wait(1s)
  expect tab.value("Year") == "1900" and tab.is_visible("Play")
}

test "the droughts' names have clear gaps and stay over their bands, whichever is bold" {
  set_time_limit(120s)
  tab = open_card()

  // At 813 the track is just wide enough for all five names, and at 952 for none to lean.
  for width in [813, 820, 952, 1440] {
    tab.resize(width, 1100)
    for year in ["1730", "1785", "1835", "1890", "1945", "2001"] {
      tab.type("Year", year)
      (names, bands) =
        (tab.bounding_boxes(css(".drought span")), tab.bounding_boxes(css(".drought")))
      expect names.size == 5
      for i, name in names {
        expect name.x <= bands[i].x and bands[i].x + bands[i].width <= name.x + name.width
        if i > 0 { expect name.x - (names[i - 1].x + names[i - 1].width) >= 8.0 }
      }
    }
  }
}
