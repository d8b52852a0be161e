// What's painted over the salt: the lights, sparkles and signs, and the followed scoop's ring.
import ./calendar
import ./grid { Point }
import ./invention { invented }
import ./labels
import ./lettering
import ./name_tags { NameTags }
import ./onward
import ./paths
import ./route { Route }
import ./selection
import ./signage { Signs }
import ./sparkles { Sparkles }
import ./stage

live is_ring_wide = selection.followed is some(scoop) and calendar.fresh.scoops.has(scoop)
live ring_radius = if @is_ring_wide { sparkles.ring_radius } else { 21 }

pub view Lights() {
  if selection.lit_route is some(route) {
    if stage.is_moving {
      <Trail scoop={route.steps[0]}/>
    } else {
      <FloorLights key={route.steps[0]} route={route}/>
    }
  }

  // No light or tag can hide a sparkle, and no sparkle can hide a sign, a walker's name or the
  // ring.
  <Sparkles/>
  <Signs/>
  if stage.is_moving and selection.lit is some(scoop) and stage.positions.get(scoop) is some(at) {
    <TravelerName name={invented.eater_of(scoop).name} over={at}/>
  }
  if selection.followed is some(scoop) and stage.positions.get(scoop) is some(at) {
    <g id="followed" class.wide={@is_ring_wide} transform="translate({at.x} {at.y})">
      <circle class="halo" r={@ring_radius}/>
      <circle class="ring" r={@ring_radius}/>
    </g>
  }
}

// While the scoops regroup, the lit one shows its whole walk.
view Trail(scoop: Int) {
  journey = stage.journeys.get(scoop) else return
  at = stage.positions.get(scoop) else return

  <path class="side-strip" d={paths.line(journey.corners)}/>
  <path id="trail" d={paths.line(journey.corners)}/>
  <path class="traveler" d={paths.hexagons([at])}/>
}

view TravelerName(name: Str, over: Point) {
  font_size = lettering.size * 4 / 3
  middle = Point(over.x, over.y - @ring_radius - 19 - font_size / 3)
  room = labels.area_for(name, middle, font_size).in_the_clear()

  <text id="traveler" x={room.center.x} y={room.center.y} dy="0.35em" font-size={font_size}>
    {name}
  </text>
}

view FloorLights(route: Route) {
  live points = stage.layout.way_out(route.steps[0])
  live way = paths.line(@points)

  if stage.shown != :cave and onward.line is none { <SideLights route={route}/> }
  <path class="strip" d={@way}/>
  <path id="lights" d={@way}/>
  <NameTags route={route} lit_points={@points} font_size={lettering.size}/>
}

// Outside the cave, the teachers' scoops are scattered, so each gets smaller lights of its own.
// They are drawn from the exit inward, which makes their dots coincide where they share an aisle.
view SideLights(route: Route) {
  live ways =
    route.stops[1..].map(stop => paths.line(stage.layout.way_out(stop).reversed())).join("")

  <path class="side-strip" d={@ways}/>
  <path id="side-lights" d={@ways}/>
}
