// Reads the colors of "Onward" in screenshots. test/onward_pictures.sh runs these.
import test_tabs { BrowserTab, browser_only, css, wait }
import ./grid { Point }
import ./herd { Family }
import ./invention { invented }
import ./reading { bars_of, scoop_centers }
import ./screenshots {
  Color, Screenshots, circle_on, cross_at, is_in_any, is_near_any, is_sparkle, markers_on,
  open_for_pictures, points_along, take_picture,
}

with test_tabs, Screenshots = process("../../test_helpers/screenshots.mjs")

fn is_of_ekuas_line(elephant: Int) -> Bool {
  calf = invented.herd.members[elephant]
  calf.name == "Ekua" or (calf.teacher is some(teacher) and is_of_ekuas_line(teacher))
}

// Darkened salt has to be well clear of both the bright salt and the cushions, which are at 0.04.
fn is_salt(color: Color, is_bright: Bool) -> Bool {
  if is_bright { color.luminance() > 0.22 } else { 0.08 < color.luminance() < 0.16 }
}

fn open_ekuas_line(width: Int = 1440) -> BrowserTab {
  tab = open_for_pictures(window: (width, 900), frame_rate: 5)
  tab.click("Onward")
  tab.click("Ekua")
  wait(1s)
  tab
}

test "in Onward, her line is seen bright, and other salt darker but in its own hue" {
  browser_only()
  set_time_limit(120s)
  (title, width) = each(
    ("The cave", 1440),
    ("By family", 1440),
    ("By drought", 390),
    ("By tusk", 1440),
    ("Seating plan", 1440),
  )

  tab = open_ekuas_line(width: width)
  tab.set_reduced_motion(true)
  tab.click(title)
  wait(1s)
  (picture, centers) = (take_picture(tab, "{title} onward"), scoop_centers(tab))
  markers = markers_on(tab)
  dots = points_along(tab, "#lights", 9.0) + points_along(tab, "#side-lights", 12.0)
  in_the_open = List.filled_by(centers.size, it => it).filter(it => {
    not is_in_any(centers[it], markers) and not is_near_any(centers[it], dots)
  })

  expect in_the_open.size > 2000
  for family in Family.all {
    for is_hers in [true, false] {
      scoops = in_the_open.filter(it => {
        invented.eater_of(it).family == family
          and is_of_ekuas_line(invented.scoops[it].eater) == is_hers
      })

      wrong = picture.misses(scoops.flat_map(it => cross_at(centers[it], 4)), color => {
        (picture.key[Int(family)].hue() - color.hue()).cos() > 0.96 and is_salt(color, is_hers)
      })

      expect wrong == []
    }
  }

  expect picture.misses(circle_on(tab, [20.0, 22.0], scoop: 421), it => it.is_lit()) == []
}

// The test above leaves out whatever a sparkle's box takes in, which is every fresh cell.
test "in Onward, a fresh scoop outside her line is seen darker inside its sparkle" {
  browser_only()
  set_time_limit(120s)
  (title, width) = each(("The cave", 1440), ("Seating plan", 390))
  tab = open_ekuas_line(width: width)
  tab.set_reduced_motion(true)
  tab.click(title)
  wait(1s)
  (picture, centers) = (take_picture(tab, "{title} onward fresh"), scoop_centers(tab))
  expect tab.count(css(".sparkle")) == 11
  for number in 2553..=2563 {
    (center, is_bright) = (centers[number - 1], number is not 2555 | 2558 | 2559 | 2561)
    expect picture.misses(cross_at(center, 4), it => is_salt(it, is_bright)) == []
    expect picture.colors_at(cross_at(center, 15)).any(is_sparkle)
  }
}

test "in Onward, walking salt is as bright or as dark as it was, and the dark never hides the bright" {
  browser_only()
  set_time_limit(120s)
  tab = open_ekuas_line()
  tab.click("By drought")
  wait(2s)
  (picture, centers) = (take_picture(tab, "onward walk"), scoop_centers(tab))
  (markers, trail) = (markers_on(tab), points_along(tab, "#trail", 12.0))
  var hers = List<Point>(), others = List<Point>()
  for scoop, center in centers {
    if is_of_ekuas_line(invented.scoops[scoop].eater) {
      hers.push(center)
    } else {
      others.push(center)
    }
  }

  others.retain(it => not is_near_any(it, hers))
  for (walkers, is_hers) in [(hers, true), (others, false)] {
    in_the_open = walkers.filter(it => not is_in_any(it, markers) and not is_near_any(it, trail))
    expect in_the_open.size > 500

    // Another walker's outline may cross the center.
    for center in picture.misses(in_the_open, it => is_salt(it, is_hers)) {
      expect picture.colors_at(cross_at(center, 3)).any(it => is_salt(it, is_hers))
    }
  }
}

test "in Onward, the timeline's bar for 1890 is seen red for 7 of its 17 scoops" {
  browser_only()
  set_time_limit(120s)
  tab = open_ekuas_line()
  (picture, bars) = (take_picture(tab, "onward timeline"), tab.bounding_box(css(".bars svg")))
  tallest = F64(bars_of(tab, ".past").values().max() else 0)
  x = bars.x + bars.width * (1890.5 - 1726.0) / 300.0
  heights = [1.0, 6.0, 8.0, 16.0, 19.0]
  colors =
    picture.colors_in_window(heights.map(it => (x, bars.y + bars.height * (1.0 - it / tallest))))

  // The rest of the bar is gray, and above it is a drought's yellow band.
  expect colors.map(it => it.red > 2 * it.green) == [true, true, false, false, false]
  expect colors.map(it => it.blue > it.red) == [false, false, true, true, false]
}
