// The names along a lit route, numbered from the first elephant.
import ./aircraft
import ./grid { Point }
import ./invention { invented }
import ./labels { Area }
import ./paths
import ./route { Route }
import ./signage
import ./stage

// `lit_points` are what the tags should try not to cover.
pub view NameTags(route: Route, lit_points: List<Point>, font_size: Int) {
  live stops = route.stops.reversed()
  live texts = List.filled_by(@stops.size, i => "{i + 1} {invented.eater_of(@stops[i]).name}")
  live wanted = List.filled_by(@stops.size, i => {
    labels.area_for(@texts[i], stage.layout.center_of(@stops[i]), font_size)
  })

  live taken: List<Area> = if stage.shown == :cabin {
    [aircraft.seating]
  } else {
    stage.signs.map(signage.area_of)
  }

  live placed = labels.place(@wanted, @taken, stage.layout.hollow, lit_points)

  <g font-size={font_size}>
    for i, tag in @placed key i {
      stop = @wanted[i].center
      <path class="edge" d={paths.line([stop, tag.center])}/>
      <path d={paths.line([stop, tag.center])}/>
      <circle id="stop-{i + 1}" cx={stop.x} cy={stop.y} r="7"/>
    }
    for i, tag in @placed key i {
      <g
        class="name-tag"
        class.eater={i == @placed.size - 1}
        transform="translate({tag.center.x} {tag.center.y})"
      >
        <rect x={-tag.width / 2} y={-tag.height / 2} width={tag.width} height={tag.height} rx="7"/>
        <text dy="0.35em">{@texts[i]}</text>
      </g>
    }
  </g>
}
