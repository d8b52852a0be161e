// Reads the lights, the ring and the pass of "Way out" in screenshots. test/way_out_pictures.sh
// runs these.
import test_tabs { BrowserTab, browser_only, css, wait }
import ./invention { invented }
import ./reading { scoop_centers }
import ./screenshots {
  Picture, Screenshots, circle_on, cross_at, expect_salt_seen, is_in_any, is_near_any, markers_on,
  open_for_pictures, points_along, take_picture,
}

with test_tabs, Screenshots = process("../../test_helpers/screenshots.mjs")

// The ring is white from 18 to 24, on a dark halo, and its scoop shows through the middle.
fn expect_ring_seen(tab: BrowserTab, picture: Picture) {
  expect picture.misses(circle_on(tab, [20.0, 22.0]), it => it.is_lit()) == []
  expect picture.misses(circle_on(tab, [16.0, 26.0]), it => it.is_dark()) == []
  expect picture.misses(circle_on(tab, [0.0]), it => not it.is_dark()) == []
}

// The lights are dots 8 wide and 18 apart, on a dark strip. Side lights run under them.
fn expect_lights_seen(tab: BrowserTab, picture: Picture) {
  (markers, dots) = (markers_on(tab), points_along(tab, "#lights", 18.0))
  in_the_open = dots.filter(it => not is_in_any(it, markers))
  gaps = points_along(tab, "#lights", 18.0, from: 9.0).filter(it => not is_in_any(it, markers))
  expect in_the_open.size > dots.size / 2
  expect picture.misses(in_the_open.flat_map(it => cross_at(it, 2)), it => it.is_lit()) == []
  expect picture.misses(gaps.flat_map(it => cross_at(it, 1)), it => it.is_dark()) == []

  side_dots = points_along(tab, "#side-lights", 12.0)
  uncovered = side_dots.filter(it => not is_in_any(it, markers) and not is_near_any(it, dots))
  expect side_dots.is_empty() or uncovered.size > 30
  expect picture.misses(uncovered, it => it.is_lit()) == []

  // The lights dim the salt, but mustn't hide any that they don't run over.
  all_dots = dots + side_dots
  expect_salt_seen(picture, scoop_centers(tab), it => {
    if is_in_any(it, markers) or is_near_any(it, all_dots) { [] } else { [it] }
  })
}

test "the lights and the ring are seen before and after a walk, and are gone once they're off" {
  browser_only()
  set_time_limit(120s)
  tab = open_for_pictures(window: (1440, 900), frame_rate: 5)
  cave = take_picture(tab, "lit cave")
  expect_lights_seen(tab, cave)
  expect_ring_seen(tab, cave)

  tab.click("Seating plan")
  wait(3s)
  (walk, markers) = (take_picture(tab, "lit walk"), markers_on(tab))
  trail = points_along(tab, "#trail", 12.0).filter(it => not is_in_any(it, markers))
  expect trail.size > 100 and walk.misses(trail, it => it.is_lit()) == []
  expect_ring_seen(tab, walk)

  // Walking scoops pass over each other, so the color may be another's, or a pile of outlines.
  walkers =
    scoop_centers(tab).filter(it => not is_in_any(it, markers) and not is_near_any(it, trail))
  unseen = walk.misses(walkers, it => not it.is_dark())
  expect walkers.size > 1000
  for center in unseen {
    expect walk.colors_at(cross_at(center, 3)).any(it => not it.is_dark())
  }

  wait(4s)
  seats = take_picture(tab, "lit seats")
  expect_lights_seen(tab, seats)
  expect_ring_seen(tab, seats)

  were_lit = points_along(tab, "#lights", 18.0) + circle_on(tab, [21.0])
  tab.click("Lights off")
  expect take_picture(tab, "unlit seats").misses(were_lit, it => not it.is_lit()) == []
}

test "on a phone, the salt, the lights and the ring are seen" {
  browser_only()
  set_time_limit(120s)
  tab = open_for_pictures(window: (390, 900), frame_rate: 5)
  picture = take_picture(tab, "lit phone")
  expect_lights_seen(tab, picture)
  expect_ring_seen(tab, picture)
}

test "on the pass, each bar is seen in its family's color, and each link across both of its bars" {
  browser_only()
  set_time_limit(120s)
  tab = open_for_pictures(window: (1440, 900), frame_rate: 5)
  picture = take_picture(tab, "pass")
  (bars, links) = (tab.bounding_boxes(css(".life rect")), tab.bounding_boxes(css(".life path")))
  names = tab.texts(css(".lessons .name"))
  expect names.size == 15
  for i, name in names {
    elephant = invented.herd.members.first_where(it => it.name == name) else panic("a stranger")

    // A link covers a little of the bar, and never both of its ends.
    (bar, y) = (bars[i], bars[i].y + bars[i].height / 2.0)
    ends = picture.colors_in_window([(bar.x + 1.0, y), (bar.x + bar.width - 1.0, y)])
    expect ends.any(it => picture.family_of(it) == elephant.family)
  }

  for link in links {
    ends = picture.colors_in_window([(link.x, link.y + 1.0), (link.x, link.y + link.height - 1.0)])
    expect ends.all(it => it.is_dark())
  }
}
