import ./arrangement
import ./grid { Cell }
import ./invention { invented }
import ./layout { Place }

test "a scoop takes the aisles, with no detour to the exit" {
  from = Layout([Place { cell: Cell(50, 40), via: [Point(700, 648)] }])
  to = Layout([Place { cell: Cell(100, 70), via: [Point(1400, 648)] }])

  // Scoop 0's lane is one cell to the left, and two rows up.
  expect Journey(from, to, 0, 1).corners
    == [Point(700, 480), Point(686, 624), Point(1386, 624), Point(1400, 840)]
}

test "a scoop that's already in its place stays there" (progress: Progress) {
  layout = Layout([Place { cell: Cell(50, 54), via: [] }])
  expect Journey(layout, layout, 0, 1).position_at(progress) == Point(700, 648)
}

test "between any two arrangements, no scoop moves more than three cells in a frame" {
  set_time_limit(120s)
  later = each(1..arrangement.all.size)
  from = arrangement.all[each(0..later)].lay_out(invented)
  to = arrangement.all[later].lay_out(invented)
  for scoop in 0..invented.scoops.size {
    journey = Journey(from, to, scoop, invented.scoops.size)
    var before = from.center_of(scoop), longest = 0.0
    for progress in 0..=transit.duration by 16 {
      now = journey.position_at(progress)
      longest = max(longest, before.distance_to(now))
      before = now
    }

    expect longest <= 42.0 and before == to.center_of(scoop)
  }
}
