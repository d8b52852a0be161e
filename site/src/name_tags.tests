import test_tabs { BoundingBox, BrowserTab, css, open_tab, wait }
import ./reading { click_on_chart }

with test_tabs

const titles = ["The cave", "By family", "By drought", "By tusk", "Seating plan"]

fn exit_sign(tab: BrowserTab) -> BoundingBox { tab.bounding_box(css("#chart .exit-sign")) }

fn expect_tags_in_the_clear(tab: BrowserTab) {
  (chart, sign) = (tab.bounding_box(css("#chart")), exit_sign(tab))
  tags = tab.bounding_boxes(css(".name-tag"))
  expect tags.size == tab.count(css(".lessons li"))
  for i, tag in tags {
    expect not tag.overlaps(sign)
    expect not tags[..i].any(it => it.overlaps(tag))
    expect chart.x <= tag.x and tag.x + tag.width <= chart.x + chart.width
    expect chart.y <= tag.y and tag.y + tag.height <= chart.y + chart.height
  }
}

test "on a phone, the 15 tags that the card opens with keep their size, and clear the EXIT sign" {
  set_time_limit(120s)
  (width, height) = each((390, 800), (360, 740))
  tab = open_tab("/")
  tab.resize(width, height)
  tab.set_reduced_motion(true)
  for title in titles {
    tab.click(title)
    names = tab.texts(css(".name-tag"))
    expect names.size == 15 and names[0] == "1 Carol" and names[14] == "15 Barika"
    expect tab.count(css("[font-size='54'] > .name-tag > rect[height='75']")) == 15
    expect_tags_in_the_clear(tab)
  }
}

test "on a phone, the name over a scoop that walks from the door clears the EXIT sign" {
  set_time_limit(120s)
  tab = open_tab("/")
  tab.resize(390, 800)
  tab.set_frame_rate(5)
  click_on_chart(tab, Point(196, 648))
  tab.click("Seating plan")
  wait(400ms)
  for _ in 0..6 {
    wait(200ms)
    expect tab.texts(css("#traveler")) == ["Carol"]
    expect not tab.bounding_box(css("#traveler")).overlaps(exit_sign(tab))
  }
}
