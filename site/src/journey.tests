import ./arrangement { Arrangement }
import ./grid { Cell }
import ./invention { invented }
import ./layout { Place }
import ./years

test "a scoop takes the aisles, with no detour to the exit" {
  from = Layout([Place { cell: Cell(50, 40), via: [Point(700, 648)] }])
  to = Layout([Place { cell: Cell(100, 70), via: [Point(1400, 648)] }])

  // Scoop 0's lane is one cell to the left, and two rows up.
  expect Journey(from, to, 0, 1).corners
    == [Point(700, 480), Point(686, 624), Point(1386, 624), Point(1400, 840)]
}

test "a scoop that's already in its place stays there" (progress: Progress) {
  layout = Layout([Place { cell: Cell(50, 54), via: [] }])
  expect Journey(layout, layout, 0, 1).position_at(progress) == Point(700, 648)
}

// A frame can begin at any millisecond, so this tries them all.
fn longest_step(journey: Journey) -> F64 {
  path = List.filled_by(transit.duration + 1, progress => journey.position_at(progress))
  var longest = 0.0
  for end in 16..path.size {
    longest = max(longest, path[end - 16].distance_to(path[end]))
  }

  longest
}

test "from any arrangement to any other, no scoop moves more than three cells in a frame" {
  set_time_limit(120s)
  (leaving, further) = (each(0..arrangement.all.size), each(1..arrangement.all.size))
  from = arrangement.all[leaving].lay_out(invented)
  to = arrangement.all[(leaving + further) % arrangement.all.size].lay_out(invented)
  for scoop in 0..invented.scoops.size {
    journey = Journey(from, to, scoop, invented.scoops.size)
    expect longest_step(journey) <= 42.0
    expect journey.position_at(0) == from.center_of(scoop)
    expect journey.position_at(transit.duration) == to.center_of(scoop)
  }
}

// A scoop is outside the crowd if the year is moved on after the others have set off.
test "with any year's crowd, scoops keep their pace, in the crowd or outside it" {
  set_time_limit(120s)
  (cave, cabin) = (Arrangement.cave.lay_out(invented), Arrangement.cabin.lay_out(invented))
  (from, to) = each((cave, cabin), (cabin, cave))
  for year in years.first..=years.last {
    crowd = invented.eaten_by(year)
    for scoop in [crowd / 3, crowd - 1, invented.scoops.size - 1] {
      expect longest_step(Journey(from, to, scoop, crowd)) <= 42.0
    }
  }
}

// Positions are rounded, so one may be up to a unit off its line.
fn is_on_leg(at: Point, from: Point, to: Point) -> Bool {
  sideways = (to.x - from.x) * (at.y - from.y) - (to.y - from.y) * (at.x - from.x)
  F64(sideways.abs()) <= from.distance_to(to)
    and min(from.x, to.x) <= at.x <= max(from.x, to.x)
    and min(from.y, to.y) <= at.y <= max(from.y, to.y)
}

test "every scoop keeps to its trail, and passes the corners in order" {
  set_time_limit(120s)
  (leaving, further) = (each(0..arrangement.all.size), each(1..arrangement.all.size))
  from = arrangement.all[leaving].lay_out(invented)
  to = arrangement.all[(leaving + further) % arrangement.all.size].lay_out(invented)
  for scoop in 0..invented.scoops.size {
    journey = Journey(from, to, scoop, invented.scoops.size)
    trail = journey.corners
    var next = 1
    for progress in 0..=transit.duration by 50 {
      at = journey.position_at(progress)
      while next < trail.size and not is_on_leg(at, trail[next - 1], trail[next]) { next += 1 }
      expect next < trail.size
    }
  }
}

test "the scoops file out one after another, in the order that they were eaten" {
  (cave, cabin) = (Arrangement.cave.lay_out(invented), Arrangement.cabin.lay_out(invented))
  crowd = each(2, 101, invented.scoops.size)
  departures = List.filled_by(crowd, scoop => Journey(cave, cabin, scoop, crowd).departure)
  for scoop in 1..crowd { expect departures[scoop - 1] < departures[scoop] }
}
