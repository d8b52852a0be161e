// The floor lights, and the ring round the scoop that's being followed.
import ./name_tags { NameTags }
import ./paths
import ./route { Route }
import ./selection
import ./stage

pub view Lights() {
  if selection.lit_route is some(route) { <FloorLights key={route.steps[0]} route={route}/> }
  if selection.followed is some(scoop) and stage.positions.get(scoop) is some(at) {
    <g id="followed" transform="translate({at.x} {at.y})">
      <circle class="halo" r="21"/>
      <circle class="ring" r="21"/>
    </g>
  }
}

view FloorLights(route: Route) {
  live points = stage.layout.way_out(route.steps[0])
  live way = paths.line(@points)

  <path class="strip" d={@way}/>
  <path id="lights" d={@way}/>
  <NameTags route={route} lit_points={@points} font_size={26}/>
}
