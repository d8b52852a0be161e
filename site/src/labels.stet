// Finds room on the chart for name tags.
import math { pi }
import ./grid { Point }
import ./hollow { Hollow }
import ./ring

pub data Area { center: Point, width: Int, height: Int }

// The room that the EXIT sign takes up, in every arrangement.
pub const exit_sign = Area { center: Point(96, 545), width: 146, height: 54 }

// The room that a scoop takes up, with the ring that it wears when it's followed.
fn ring_round(center: Point) -> Area {
  Area { center, width: ring.usual.span(), height: ring.usual.span() }
}

// This is written from the edges, so that it shares no mistake with `overlaps`.
spec fn are_apart(a: Area, b: Area) -> Bool {
  2 * a.center.x + a.width <= 2 * b.center.x - b.width
    or 2 * b.center.x + b.width <= 2 * a.center.x - a.width
    or 2 * a.center.y + a.height <= 2 * b.center.y - b.height
    or 2 * b.center.y + b.height <= 2 * a.center.y - a.height
}

pub fn Area.overlaps(self, other: Area) -> Bool {
  2 * (@center.x - other.center.x).abs() < @width + other.width
    and 2 * (@center.y - other.center.y).abs() < @height + other.height
}

fn Area.is_on_chart(self) -> Bool {
  @width <= 2 * @center.x <= 2 * grid.width - @width
    and @height <= 2 * @center.y <= 2 * grid.height - @height
}

// The room that a name needs.
pub fn area_for(text: Str, center: Point, font_size: Int) -> Area {
  Area { center, width: font_size * (text.size * 11 + 16) / 20, height: font_size * 7 / 5 }
}

// Slides the name over a walking scoop to where it can be read.
pub fn Area.in_the_clear(self) -> Area {
  claim result.width == @width and result.height == @height and are_apart(result, exit_sign)
  claim if 0 <= @width <= 2000 and 0 <= @height <= 1000 { result.is_on_chart() }
  claim if @is_on_chart() and are_apart(self, exit_sign) { result == self }

  (across, down) = (@width.ceil_div(2), @height.ceil_div(2))
  x = @center.x.clamp(across, grid.width - across)
  y = @center.y.clamp(down, grid.height - down)
  Area { ..self, center: Point(x, y) }.off_exit_sign()
}

// An area that covers the EXIT sign slides off it to the right.
fn Area.off_exit_sign(self) -> Area {
  claim are_apart(result, exit_sign)
  claim result == Area { ..self, center: Point(result.center.x, @center.y) }
  claim if are_apart(self, exit_sign) { result == self }

  if not @overlaps(exit_sign) { return self }
  x = exit_sign.center.x + (exit_sign.width + @width).ceil_div(2)
  Area { ..self, center: Point(x, @center.y) }
}

// Each tag comes centered on what it names, and is moved aside. It will go some way to avoid
// covering the hollow or the lights, which begin at the lit scoop. It keeps off the `marks` too,
// unless that would leave it no room.
pub fn place(
  tags: [Area],
  taken: [Area],
  hollow: Hollow,
  lights: [Point],
  marks: [Area] = [],
) -> List<Area> {
  // No tag covers the EXIT sign, and none is dropped or shrunk to make room.
  claim every spot in result { are_apart(spot, exit_sign) }
  claim result.size == tags.size
  claim every i in 0..tags.size {
    result[i].width == tags[i].width and result[i].height == tags[i].height
  }

  // Each can be read whole, and hides no other tag, nothing that's taken, and not the lit scoop.
  claim every i in 0..result.size {
    result[i].is_on_chart() and every earlier in 0..i { are_apart(result[i], result[earlier]) }
  }

  claim every spot in result {
    every area in taken { are_apart(spot, area) }
  }

  claim if lights.first() is some(lit) {
    every spot in result { are_apart(spot, ring_round(lit)) }
  }

  var off_limits = taken.map(with_margin) + [with_margin(exit_sign)]
  if lights.first() is some(lit) { off_limits.push(ring_round(lit)) }

  // The marks come last, once every tag has a spot, so that they can't crowd one off the chart.
  var spots = find_spots(tags, off_limits, hollow, lights)
  step_off_marks(edit spots, tags, marks, off_limits, hollow, lights)
  spots
}

// Each tag in turn takes the best spot that's left.
fn find_spots(tags: [Area], off_limits: [Area], hollow: Hollow, lights: [Point]) -> List<Area> {
  var spots = List<Area>()
  for tag in tags {
    // A few bearings nearly always do, but they can miss a narrow gap.
    obstacles = off_limits + spots.map(with_margin)
    var found = best_spot(tag, obstacles, hollow, lights, 16)
    if found is none { found = best_spot(tag, obstacles, hollow, lights, 64) }
    spots.push(found else panic("the chart has no room for a name tag"))
  }

  spots
}

// A tag whose spot is on a mark looks for another, and stays if there's none.
fn step_off_marks(
  edit spots: List<Area>,
  tags: [Area],
  marks: [Area],
  off_limits: [Area],
  hollow: Hollow,
  lights: [Point],
) {
  for i, tag in tags {
    if not marks.any(it => it.overlaps(spots[i])) { continue }
    obstacles = (spots[..i] + spots[i + 1..]).map(with_margin) + off_limits + marks
    spots[i] = best_spot(tag, obstacles, hollow, lights, 32) else continue
  }
}

// This tries wider and wider circles, until distance alone would make a spot worse than the best.
fn best_spot(
  tag: Area,
  obstacles: [Area],
  hollow: Hollow,
  lights: [Point],
  bearings: Int,
) -> Area? {
  claim if result is some(spot) { spot.width == tag.width and spot.height == tag.height }
  claim if result is some(spot) {
    spot.is_on_chart() and every other in obstacles { are_apart(spot, other) }
  }

  var best: Area? = none, lowest = F64(grid.height), distance = F64(24 + tag.height)
  while distance < lowest {
    for turn in -bearings / 4..3 * bearings / 4 {
      bearing = 2.0 * pi * F64(turn) / F64(bearings)
      spot = Area { ..tag, center: tag.center.moved(bearing, distance) }
      if not spot.is_on_chart() or obstacles.any(it => it.overlaps(spot)) { continue }
      cost = awkwardness(spot, tag.center, hollow, lights)
      if cost < lowest { (best, lowest) = (spot, cost) }
    }

    distance += F64(tag.height) / 2.0
  }

  best
}

fn with_margin(area: Area) -> Area {
  Area { ..area, width: area.width + 14, height: area.height + 14 }
}

fn awkwardness(spot: Area, anchor: Point, hollow: Hollow, lights: [Point]) -> F64 {
  var covered = lights.count(center => spot.overlaps(Area { center, width: 50, height: 50 }))
  for across in -2..=2 {
    for down in [-1, 1] {
      on_edge =
        Point(spot.center.x + across * spot.width / 4, spot.center.y + down * spot.height / 2)
      if hollow.scoop_at(grid.cell_near(on_edge)) is not none { covered += 1 }
    }
  }

  spot.center.distance_to(anchor) + 28.0 * F64(covered)
}

test "tags that want the same corner all find room on the chart" {
  tag = Area { center: Point(each(20, 2230), each(10, 1190)), width: 150, height: 36 }
  placed = place(List.filled(6, tag), [tag], Hollow(), [])
  for i, spot in placed {
    expect spot.is_on_chart() and not spot.overlaps(tag)
    expect not placed[..i].any(it => it.overlaps(spot))
  }
}

test "only a tag that's on a mark moves off it, and one with nowhere to go stays" {
  tags = [Point(600, 600), Point(1600, 600)].map(it => area_for("1 Carol", it, 26))
  usual = place(tags, [], Hollow(), [])
  mark = Area { center: usual[0].center, width: 56, height: 56 }
  moved = place(tags, [], Hollow(), [], marks: [mark])
  expect not moved[0].overlaps(mark) and moved[1] == usual[1]

  everywhere = Area { center: Point(1120, 600), width: grid.width, height: grid.height }
  expect place(tags, [], Hollow(), [], marks: [everywhere]) == usual
}
