// Compares the drawn salt with the amount eaten, with the elephants' habits, and with the screen.
import test_tabs { BrowserTab, css, wait }
import ./landmarks { door, each_tab_title, tab_titles }
import ./measuring { appears_at, box_round, box_round_cells }
import ./opening { open_card }
import ./reading { all_salt, hollowed_cells, lines_of, salt_of, scoop_centers }

with test_tabs

test "the cave that's drawn has the area of the salt that was eaten" {
  expect hollowed_cells(open_card()) == 2563.0
}

test "the hollowed area equals the salt eaten, in every arrangement" {
  set_time_limit(120s)
  tab = open_card(reduced_motion: true)
  tab.click(each_tab_title())
  for (year, eaten) in [("1726", 1.0), ("1784", 101.0), ("2025", 2563.0)] {
    tab.type("Year", year)
    expect hollowed_cells(tab) == eaten
  }
}

// How many cells from the door an elephant's first scoop is, and her deepest.
data Stretch { from: Int, to: Int }

// This floods the drawn cave from its door, and doesn't use the record's routes.
fn stretches_on(tab: BrowserTab) -> Map<Int, Stretch> {
  var dry = Set.of(all_salt(tab).map(it => it.center)), depths = Map<Point, Int>()
  var edge = Deque<(Point, Int)>()
  edge.push_back((door, 0))
  while edge.pop_front() is some((here, depth)) {
    if not dry.swap_remove(here) { continue }
    depths[here] = depth
    for cell in grid.cell_near(here).neighbors() { edge.push_back((cell.center(), depth + 1)) }
  }

  var stretches = Map<Int, Stretch>()
  for elephant in 0..invented.herd.members.size {
    hers = salt_of(tab, elephant).map(it => depths[it.center])
    stretches[elephant] = Stretch { from: hers[0], to: hers.max() else hers[0] }
  }

  stretches
}

test "the drawn cave goes on where a calf followed, and forks where she tried another wall" {
  tab = open_card()
  (stretches, members) = (stretches_on(tab), invented.herd.members)
  var misfits = List<Text>()
  for id, calf in members {
    teacher = calf.teacher else continue
    (hers, taught) = (stretches[id], stretches[teacher])

    // A way that's shorter than five cells is only a bulge in the wall.
    has_other_way = stretches.any((other, way) => {
      other != id
        and (other == teacher or members[other].teacher == teacher)
        and way.to >= hers.from + 5
    })

    fits = match calf.habit {
      :followed => hers.from >= taught.to and hers.to >= taught.to + 5
      :forked => has_other_way and hers.to >= hers.from + 5
      :found => false
    }

    if not fits { misfits.push(calf.name) }
  }

  expect misfits == []

  // Each fork gives the cave one more end.
  ends = stretches.count((id, _) => members.all(it => it.teacher != id))
  expect tab.is_visible("{ends - 1} calves had one. Each time, the cave forked.")
  expect tab.is_visible("{members.size - ends} calves did. Each time, a tunnel got longer.")
}

// The pairs of elephants whose salt meets in one color, with no line between them.
fn merged_patches(tab: BrowserTab) -> Set<(Text, Text)> {
  members = invented.herd.members
  var owners = Map<Point, Int>(), colors = List<Text>()
  for id in 0..members.size {
    colors.push((tab.attribute(css("#salt-{id}"), "class") else "").replace(" named", ""))
    for scoop in salt_of(tab, id) { owners[scoop.center] = id }
  }

  lines = lines_of(tab, ".seams")
  var merged = Set<(Text, Text)>()
  for here, one in owners {
    for there in grid.cell_near(here).neighbors().map(it => it.center()) {
      other = owners.get(there) else continue
      if one >= other or colors[one] != colors[other] { continue }
      if not lines.any(line => is_side_of(line, here) and is_side_of(line, there)) {
        _ = merged.add((members[one].name, members[other].name))
      }
    }
  }

  merged
}

// Whether the line joins two corners of the cell that has this center.
fn is_side_of(line: [Point], center: Point) -> Bool {
  line[0] != line[1]
    and line.all(end => grid.corners.has(Point(end.x - center.x, end.y - center.y)))
}

test "Carol's wedge can be told from Carmen's, which is beside it in their family's chamber" {
  tab = open_card(reduced_motion: true)
  tab.click("By family")
  expect not merged_patches(tab).has(("Carol", "Carmen"))
}

test "each patch is one elephant, as the key says, in every arrangement" {
  set_time_limit(120s)
  tab = open_card(reduced_motion: true)
  tab.click(each_tab_title())
  for year in ["1890", "2025"] {
    tab.type("Year", year)
    expect merged_patches(tab).size == 0
  }
}

test "a seam is only drawn between the salt of two elephants, once both have eaten it" {
  tab = open_card(reduced_motion: true)
  tab.click("By tusk")
  tab.type("Year", "1890")
  (drawn, seams) = (scoop_centers(tab), lines_of(tab, ".seams"))
  expect not seams.is_empty()
  for seam in seams {
    beside = List.filled_by(drawn.size, it => it).filter(scoop => is_side_of(seam, drawn[scoop]))
    expect Set.of(beside.map(it => invented.scoops[it].eater)).size == 2
  }
}

test "on the screen, the salt spans the mountain, and the ring is round a scoop of Barika's" {
  tab = open_card(window: (1440, 900))
  expect tab.bounding_box(css("#chart")) == tab.bounding_box(css(".zoomable-frame"))
  expect appears_at(tab, "#chart .salt", [box_round([Point(189, 88), Point(2170, 1172)])])

  (scoop, barika) = (Point(2121, 468), 77)
  expect tab.is_visible("Scoop 2,175") and invented.herd.members[barika].name == "Barika"
  expect appears_at(tab, ".ring", [box_round([scoop], across: 21, down: 21)])
  hers = salt_of(tab, barika).map(it => it.center)
  expect hers.has(scoop) and appears_at(tab, "#salt-{barika}", [box_round_cells(hers)])
}

// The other tests read the salt's polygons. This shows that the screen has them as they're written.
fn expect_salt_in_place(tab: BrowserTab) {
  patches = List.filled_by(invented.herd.members.size, id => salt_of(tab, id).map(it => it.center))
  expect appears_at(tab, "#chart .salt path", patches.map(it => box_round_cells(it)))
}

test "each elephant's salt appears at its own place and size, in every arrangement and zoomed in" {
  set_time_limit(120s)
  (width, height) = each((1440, 900), (390, 800))
  tab = open_card(window: (width, height), reduced_motion: true)
  for control in tab_titles[1..] + ["The cave", "Zoom in"] {
    tab.click(control)
    wait(1s)
    expect_salt_in_place(tab)
  }
}

test "the salt appears at its own place and size while it walks, and with the lights off" {
  set_time_limit(120s)
  tab = open_card(frame_rate: 5)
  tab.click("Lights off")
  expect_salt_in_place(tab)
  tab.click("By family")
  wait(3s)
  expect tab.is_visible(css(".footprints"))
  expect_salt_in_place(tab)
}
