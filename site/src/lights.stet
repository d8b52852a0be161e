// The floor lights that lead from the lit scoop to the exit, or along its walk.
import ./lettering
import ./name_tags { NameTags }
import ./onward
import ./paths
import ./route { Route }
import ./selection
import ./stage

pub view Lights() {
  if selection.lit_route is some(route) {
    if stage.is_moving {
      <Trail scoop={route.steps[0]}/>
    } else {
      <FloorLights key={route.steps[0]} route={route}/>
    }
  }
}

// While the scoops regroup, the lit one shows its whole walk.
view Trail(scoop: Int) {
  journey = stage.journeys.get(scoop) else return
  at = stage.positions.get(scoop) else return

  <path class="side-strip" d={paths.line(journey.corners)}/>
  <path id="trail" d={paths.line(journey.corners)}/>
  <path class="traveler" d={paths.hexagons([at])}/>
}

view FloorLights(route: Route) {
  live points = stage.layout.way_out(route.steps[0])
  live way = paths.line(@points)

  if stage.shown != :cave and onward.line is none { <SideLights route={route}/> }
  <path class="strip" d={@way}/>
  <path id="lights" d={@way}/>
  <NameTags route={route} lit_points={@points} font_size={lettering.size}/>
}

// Outside the cave, the teachers' scoops are scattered, so each gets smaller lights of its own.
// They are drawn from the exit inward, which makes their dots coincide where they share an aisle.
view SideLights(route: Route) {
  live ways =
    route.stops[1..].map(stop => paths.line(stage.layout.way_out(stop).reversed())).join("")

  <path class="side-strip" d={@ways}/>
  <path id="side-lights" d={@ways}/>
}
