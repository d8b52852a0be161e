// Reads every scoop's cell in screenshots. test/salt_pictures.sh runs this.
import test_tabs { browser_only }
import ./grid { Point }
import ./landmarks { each_tab_title, first_scoop_of_2025 }
import ./reading { scoop_centers }
import ./screenshots {
  Screenshots, cross_at, expect_salt_seen, is_in_any, open_for_pictures, sparkle_paint,
  take_picture,
}

with test_tabs, Screenshots = process("../../test_helpers/screenshots.mjs")

test "every scoop fills its cell with its family's color, and the rock beside it is untouched" {
  browser_only()
  set_time_limit(120s)
  title = each_tab_title()
  tab = open_for_pictures(window: (1440, 900), frame_rate: 5)
  tab.set_reduced_motion(true)
  tab.click(title)
  tab.click("Lights off")
  (dug, centers) = (take_picture(tab, "{title} dug"), scoop_centers(tab))

  // A cell reaches 7 from its center, but its outline or a seam takes up to 1.25 of that.
  // Sparkles are painted over the cells beside the fresh ones, but never over those.
  (paint, fresh) = (sparkle_paint(tab), centers[first_scoop_of_2025..])
  expect_salt_seen(dug, centers, center => {
    cross_at(center, 5).filter(it => fresh.has(center) or not is_in_any(it, paint))
  })

  var wall = Set.of(centers.flat_map(it => grid.cell_near(it).neighbors()).map(it => it.center()))
  for center in centers { _ = wall.swap_remove(center) }
  var rock = List<Point>()
  for center in wall { rock.append(cross_at(center, 5)) }
  tab.type("Year", "1726")
  all_paint = paint + sparkle_paint(tab)
  rock.retain(it => not is_in_any(it, all_paint))
  (before, after) = (take_picture(tab, "{title} undug").colors_at(rock), dug.colors_at(rock))
  expect List.filled_by(rock.size, i => i).filter(i => before[i] != after[i]).map(i => rock[i])
    == []
}
