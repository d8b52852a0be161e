// One scoop's walk from its place in one layout to its place in another.
import ./grid { Point }
import ./layout { Layout, exit }
import ./transit { Progress }

// Each scoop walks for this much of the transit, and they set off in the order they were eaten.
const walking_time = 3200

pub type Journey {
  pub readonly corners: List<Point>,
  // How far along the journey each corner is.
  distances: List<F64>,
  departure: Int,
}
  claim @corners.size >= 2
  claim 0 <= @departure <= transit.duration - walking_time

// `crowd` is how many scoops are on show, and so have to take turns.
pub fn Journey.new(from: Layout, to: Layout, scoop: Int, crowd: Int) -> Journey {
  claim result.position_at(0) == from.center_of(scoop)
  claim result.position_at(transit.duration) == to.center_of(scoop)

  // The crowd changes nothing but when it sets off.
  claim result.corners == corners_between(from, to, scoop)
  claim identical(result.distances, distances_along(result.corners))

  corners = corners_between(from, to, scoop)
  latest = transit.duration - walking_time
  departure = (latest * scoop / max(crowd, 1)).clamp(0, latest)
  Journey { distances: distances_along(corners), corners, departure }
}

fn corners_between(from: Layout, to: Layout, scoop: Int) -> List<Point> {
  between = to_main_aisle(from.way_out(scoop)) + to_main_aisle(to.way_out(scoop)).reversed()
  [from.center_of(scoop)] + between.map(it => in_lane(it, scoop)) + [to.center_of(scoop)]
}

// The corners of a way out, up to where it joins the main aisle for good.
fn to_main_aisle(way: [Point]) -> List<Point> {
  last_outside = way.find_last_where(it => it.y != exit.y) else return []
  way[1..last_outside + 2]
}

// Scoops walk several abreast, since in single file most would be hidden.
fn in_lane(corner: Point, scoop: Int) -> Point {
  Point(corner.x + (scoop % 3 - 1) * grid.cell_width, corner.y + (scoop % 5 - 2) * grid.row_height)
}

fn distances_along(corners: [Point]) -> List<F64> {
  var distances: List<F64> = [0.0]
  for i in 1..corners.size {
    distances.push(distances[i - 1] + corners[i - 1].distance_to(corners[i]))
  }

  distances
}

pub fn Journey.position_at(self, progress: Progress) -> Point {
  if progress <= @departure { return @corners[0] }
  if progress >= @departure + walking_time { return @corners[@corners.size - 1] }

  // It starts and stops gently.
  time = F64(progress - @departure) / F64(walking_time)
  @position_after(time * time * (3.0 - 2.0 * time) * @distances[@distances.size - 1])
}

fn Journey.position_after(self, distance: F64) -> Point {
  next = @distances.partition_point(it => it <= distance)
  behind = @corners[next - 1]
  ahead = @corners.get(next) else return behind
  share = (distance - @distances[next - 1]) / (@distances[next] - @distances[next - 1])
  Point(
    behind.x + grid.rounded(share * F64(ahead.x - behind.x)),
    behind.y + grid.rounded(share * F64(ahead.y - behind.y)),
  )
}

// Two journeys round the same corners are the same walk at the same pace, whenever each sets off.
// So a scoop's pace needs testing with only one crowd.
pub proof fn departure_only_delays(one: Journey, other: Journey, now: Progress, then: Progress) {
  require one.corners == other.corners and identical(one.distances, other.distances)
  require now - one.departure == then - other.departure
  claim if one.position_at(now) returns here and other.position_at(then) returns there {
    here == there
  }
}
