import ./arrangement { Arrangement }
import ./grid { Cell }
import ./invention { invented }
import ./layout { Place }
import ./years

test "a scoop takes the aisles, with no detour to the exit" {
  from = Layout([Place { cell: Cell(50, 40), via: [Point(700, 648)] }])
  to = Layout([Place { cell: Cell(100, 70), via: [Point(1400, 648)] }])

  // Scoop 0's lane is one cell to the left, and two rows up.
  expect Journey(from, to, 0, 1).corners
    == [Point(700, 480), Point(686, 624), Point(1386, 624), Point(1400, 840)]
}

test "a scoop that's already in its place stays there" (progress: Progress) {
  layout = Layout([Place { cell: Cell(50, 54), via: [] }])
  expect Journey(layout, layout, 0, 1).position_at(progress) == Point(700, 648)
}

// A frame can begin at any millisecond, so this tries them all.
fn longest_step(journey: Journey) -> F64 {
  path = List.filled_by(transit.duration + 1, progress => journey.position_at(progress))
  var longest = 0.0
  for end in 16..path.size {
    longest = max(longest, path[end - 16].distance_to(path[end]))
  }

  longest
}

test "from any arrangement to any other, no scoop moves more than three cells in a frame" {
  set_time_limit(120s)
  (leaving, further) = (each(0..arrangement.all.size), each(1..arrangement.all.size))
  from = arrangement.all[leaving].lay_out(invented)
  to = arrangement.all[(leaving + further) % arrangement.all.size].lay_out(invented)
  for scoop in 0..invented.scoops.size {
    journey = Journey(from, to, scoop, invented.scoops.size)
    expect longest_step(journey) <= 42.0
    expect journey.position_at(0) == from.center_of(scoop)
    expect journey.position_at(transit.duration) == to.center_of(scoop)
  }
}

// A scoop is outside the crowd if the year is moved on after the others have set off.
test "with any year's crowd, scoops keep their pace, in the crowd or outside it" {
  set_time_limit(120s)
  (cave, cabin) = (Arrangement.cave.lay_out(invented), Arrangement.cabin.lay_out(invented))
  (from, to) = each((cave, cabin), (cabin, cave))
  for year in years.first..=years.last {
    crowd = invented.eaten_by(year)
    for scoop in [crowd / 3, crowd - 1, invented.scoops.size - 1] {
      expect longest_step(Journey(from, to, scoop, crowd)) <= 42.0
    }
  }
}
