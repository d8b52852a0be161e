// The floor lights, and the ring round the scoop that's being followed.
import ./grid { Point }
import ./invention { invented }
import ./labels
import ./lettering
import ./name_tags { NameTags }
import ./onward
import ./paths
import ./route { Route }
import ./selection
import ./stage

pub view Lights() {
  if selection.lit_route is some(route) {
    if stage.is_moving {
      <Trail scoop={route.steps[0]}/>
    } else {
      <FloorLights key={route.steps[0]} route={route}/>
    }
  }
  if selection.followed is some(scoop) and stage.positions.get(scoop) is some(at) {
    <g id="followed" transform="translate({at.x} {at.y})">
      <circle class="halo" r="21"/>
      <circle class="ring" r="21"/>
    </g>
  }
}

// While the scoops regroup, the lit one shows its whole walk, and carries its eater's name.
view Trail(scoop: Int) {
  journey = stage.journeys.get(scoop) else return
  at = stage.positions.get(scoop) else return

  <path class="side-strip" d={paths.line(journey.corners)}/>
  <path id="trail" d={paths.line(journey.corners)}/>
  <path class="traveler" d={paths.hexagons([at])}/>
  <TravelerName name={invented.eater_of(scoop).name} over={at}/>
}

view TravelerName(name: Str, over: Point) {
  font_size = lettering.size * 4 / 3
  middle = Point(over.x, over.y - 40 - font_size / 3)
  room = labels.area_for(name, middle, font_size).in_the_clear()

  <text id="traveler" x={room.center.x} y={room.center.y} dy="0.35em" font-size={font_size}>
    {name}
  </text>
}

view FloorLights(route: Route) {
  live points = stage.layout.way_out(route.steps[0])
  live way = paths.line(@points)

  if stage.shown != :cave and onward.line is none { <SideLights route={route}/> }
  <path class="strip" d={@way}/>
  <path id="lights" d={@way}/>
  <NameTags route={route} lit_points={@points} font_size={lettering.size}/>
}

// Outside the cave, the teachers' scoops are scattered, so each gets smaller lights of its own.
// They are drawn from the exit inward, which makes their dots coincide where they share an aisle.
view SideLights(route: Route) {
  live ways =
    route.stops[1..].map(stop => paths.line(stage.layout.way_out(stop).reversed())).join("")

  <path class="side-strip" d={@ways}/>
  <path id="side-lights" d={@ways}/>
}
