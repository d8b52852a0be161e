import random
import test_tabs { BoundingBox, BrowserTab, css, wait }
import ./landmarks { door, tab_titles }
import ./measuring { boxes_on_chart }
import ./opening { open_card }
import ./reading { click_on_chart, point_on_chart }

with test_tabs

fn exit_sign(tab: BrowserTab) -> BoundingBox { tab.bounding_box(css("#chart .exit-sign")) }

fn expect_tags_in_the_clear(tab: BrowserTab, is_onward: Bool = false) {
  (chart, sign) = (tab.bounding_box(css("#chart")), exit_sign(tab))
  tags = tab.bounding_boxes(css(".name-tag"))
  expect tags.size == tab.count(css(if is_onward { ".pupils li" } else { ".lessons li" }))
  lit_scoop = tab.bounding_box(css("#stop-{if is_onward { 1 } else { tags.size }}"))
  for i, tag in tags {
    expect not tag.overlaps(sign) and not tag.overlaps(lit_scoop)
    expect not tags[..i].any(it => it.overlaps(tag))
    expect chart.x <= tag.x and tag.x + tag.width <= chart.x + chart.width
    expect chart.y <= tag.y and tag.y + tag.height <= chart.y + chart.height
  }
}

test "on a phone, the 15 tags that the card opens with keep their size, and clear the EXIT sign" {
  set_time_limit(120s)
  (width, height) = each((390, 800), (360, 740))
  tab = open_card(window: (width, height), reduced_motion: true)
  for title in tab_titles {
    tab.click(title)
    names = tab.texts(css(".name-tag"))
    expect names.size == 15 and names[0] == "1 Carol" and names[14] == "15 Barika"
    expect tab.count(css("[font-size='54'] > .name-tag > rect[height='75']")) == 15
    expect_tags_in_the_clear(tab)
  }
}

test "on a phone, the name over a scoop that walks from the door clears the EXIT sign" {
  set_time_limit(120s)
  tab = open_card(window: (390, 800), frame_rate: 5)
  click_on_chart(tab, door)
  tab.click("Seating plan")
  wait(400ms)
  for _ in 0..6 {
    wait(200ms)
    expect tab.texts(css("#traveler")) == ["Carol"]
    expect not tab.bounding_box(css("#traveler")).overlaps(exit_sign(tab))
  }
}

test "in any window and arrangement, any route's tags clear the EXIT sign and each other" {
  set_time_limit(120s)
  width = each(360, 480, 640, 1024, 1920)
  var rng = random.new(u64(width))
  tab = open_card(window: (width, 1080), reduced_motion: true)
  for title in tab_titles {
    tab.click(title)
    for _ in 0..3 {
      point_on_chart(tab, Point(10 + rng.below(2220), 200 + rng.below(990)))
      expect_tags_in_the_clear(tab)
    }
  }
}

test "the EXIT sign is drawn inside the room that's kept for it" {
  tab = open_card()
  [sign] = boxes_on_chart(tab, "#chart .exit-sign") else panic("there's one EXIT sign")
  room = labels.exit_sign
  for x in [sign.x, sign.x + sign.width] {
    expect 2.0 * (x - F64(room.center.x)).abs() <= F64(room.width)
  }

  for y in [sign.y, sign.y + sign.height] {
    expect 2.0 * (y - F64(room.center.y)).abs() <= F64(room.height)
  }
}

test "on a phone, a tag for the last row of seats isn't cut off" {
  tab = open_card(window: (390, 800), reduced_motion: true)
  tab.click("Seating plan")
  click_on_chart(tab, Point(2093, 588))
  expect tab.texts(css(".name-tag.eater")) == ["12 Carmen"]
  expect_tags_in_the_clear(tab)
}

test "on a phone, no tag hides the scoop that's being followed" {
  tab = open_card(window: (390, 800), reduced_motion: true)
  tab.click("By family")
  click_on_chart(tab, Point(1113, 876))
  ring = tab.bounding_box(css("#followed"))
  expect not tab.bounding_boxes(css(".name-tag")).any(it => it.overlaps(ring))
}

test "on a phone, the name over a scoop at the chart's edge isn't cut off" {
  set_time_limit(120s)
  tab = open_card(window: (390, 800), frame_rate: 5)
  click_on_chart(tab, Point(2163, 996))
  tab.click("By family")
  wait(1s)
  (chart, name) = (tab.bounding_box(css("#chart")), tab.bounding_box(css("#traveler")))
  expect tab.texts(css("#traveler")) == ["Eunice"] and name.x + name.width <= chart.x + chart.width
}

test "on a phone, the name over the cave's highest scoop isn't cut off" {
  set_time_limit(120s)
  tab = open_card(window: (390, 800), frame_rate: 5)
  highest = invented.cave.cells.min_by(it => it.row) else panic("the cave is empty")
  click_on_chart(tab, highest.center())
  tab.click("By family")
  wait(1s)
  expect tab.bounding_box(css("#traveler")).y >= tab.bounding_box(css("#chart")).y
}

test "in Onward, the tags of Chausiku and her three pupils clear the signs and each other" {
  set_time_limit(120s)
  (width, height) = each((360, 740), (1440, 900))
  tab = open_card(window: (width, height), reduced_motion: true)
  tab.click("Onward")
  tab.click("Chausiku")
  for title in tab_titles {
    tab.click(title)
    expect tab.texts(css(".name-tag")) == ["Chausiku", "Flora", "Adia", "Constance"]
    expect_tags_in_the_clear(tab, is_onward: true)
    if not title.starts_with("By") { continue }
    tags = tab.bounding_boxes(css(".name-tag"))
    for sign in tab.bounding_boxes(css(".sign")) { expect not tags.any(it => it.overlaps(sign)) }
  }
}

test "once the year stops, the tags step off the sparkles, and off the ring round one" {
  set_time_limit(120s)
  (width, height) = each((390, 800), (1440, 900))
  tab = open_card(window: (width, height), reduced_motion: true)
  for title in tab_titles {
    tab.click(title)
    for year in ["1890", "2001", "2025"] {
      tab.type("Year", year)
      wait(400ms)
      marks = tab.bounding_boxes(css(".sparkle, .wide .halo"))
      expect marks.size >= 11
      for tag in tab.bounding_boxes(css(".name-tag")) {
        expect not marks.any(it => it.overlaps(tag))
      }

      expect_tags_in_the_clear(tab)
    }
  }
}

test "on a phone, the tags keep still while the years play" {
  set_time_limit(120s)
  tab = open_card(window: (390, 800))
  tab.type("Year", "2002")
  wait(1s)
  tags = tab.bounding_boxes(css(".name-tag"))
  tab.click("Play")
  for _ in 0..10 {
    wait(100ms)
    expect tab.is_visible("Pause") and tab.bounding_boxes(css(".name-tag")) == tags
  }
}
