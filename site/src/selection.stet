// The scoop that the floor lights start from.
import ./calendar
import ./grid { Point }
import ./invention { invented }
import ./route { farthest_toward, route_from }
import ./stage
import ./viewport

// The card opens on a scoop deep in the middle of the cave, to show what the lights are for.
pub var followed = grid.closest(invented.cave.cells.map(it => it.center()), Point(2110, 470))

// The pointer is kept, and not the scoop under it, since the cave can grow while it rests.
var pointer: Point? = none

// Scoops that merely walk under the pointer mustn't take the lights from the one being followed.
pub live pointed: Int? = if not stage.is_moving and @pointer is some(pointer) {
  grid.closest(stage.positions, pointer)
} else {
  none
}

// This stands in for the followed scoop in the years before it's eaten.
live followed_so_far: Int? = if @followed is some(followed) {
  farthest_toward(invented, followed, calendar.eaten)
} else {
  none
}

pub live lit: Int? = if @pointed is none { @followed_so_far } else { @pointed }
pub live lit_route = @lit.map(scoop => route_from(invented, scoop))

pub fn point_at(point: Point?) {
  @pointer = if ignore_pointer.running { none } else { point }
}

// When the page scrolls the chart under a resting mouse, a twitch shouldn't move the lights.
pub action ignore_pointer() {
  restart if running

  @pointer = none
  await sleep(3s)
}

// A button can choose a scoop that's out of sight, so this pans to it, and goes forward in time if
// it hasn't been eaten yet. A scoop that's walking, or about to, needs the whole chart.
pub fn follow(scoop: Int) {
  @followed = scoop
  @pointer = none  // A mouse that was left on the chart would keep the lights.
  if stage.is_settled {
    viewport.center_on(stage.layout.center_of(scoop))
  } else {
    viewport.show_all()
  }

  if scoop >= calendar.eaten { calendar.go_to(invented.scoops[scoop].year) }
}

// This follows the last scoop that she ate.
pub fn follow_elephant(elephant: Int) {
  follow(invented.scoops.find_last_where(it => it.eater == elephant) else return)
}

// This follows the last scoop that she had eaten by the year shown, so the year stays as it is.
pub fn follow_elephant_so_far(elephant: Int) {
  follow(invented.scoops[..calendar.eaten].find_last_where(it => it.eater == elephant) else return)
}

pub fn follow_closest(point: Point) { @followed = grid.closest(stage.positions, point) }

// A browser rounds a click to whole pixels but not a move, so the scoop that's closest to a click
// may not be the one that pointing has lit.
pub fn click_at(point: Point) {
  if @pointed is some(scoop) { @followed = scoop } else { follow_closest(point) }
}

pub fn clear() {
  @followed = none
  @pointer = none
}
