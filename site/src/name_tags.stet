// The names along a lit route, numbered from the first elephant, or in "Onward" those of the eater
// and her pupils.
import page
import ./aircraft
import ./grid { Point }
import ./invention { invented }
import ./labels { Area }
import ./lineage { Line }
import ./onward
import ./paths
import ./route { Route }
import ./signage
import ./sparkles
import ./stage

data Mention { text: Text, scoop: Int }

fn teachers_on(route: Route) -> List<Mention> {
  stops = route.stops.reversed()
  List.filled_by(stops.size, i => Mention {
    text: "{i + 1} {invented.eater_of(stops[i]).name}",
    scoop: stops[i],
  })
}

fn eater_and_pupils(lit: Int, line: Line) -> List<Mention> {
  firsts = line.pupils.filter_map(
    pupil => line.scoops.first_where(it => invented.scoops[it].eater == pupil)
  )
  ([lit] + firsts).map(scoop => Mention { text: invented.eater_of(scoop).name, scoop })
}

// `lit_points` are what the tags should try not to cover.
pub view NameTags(route: Route, lit_points: List<Point>, font_size: Int) {
  live lit = route.steps[0]
  live mentions = if onward.line is some(line) {
    eater_and_pupils(@lit, line)
  } else {
    teachers_on(route)
  }

  live wanted =
    @mentions.map(it => labels.area_for(it.text, stage.layout.center_of(it.scoop), font_size))

  live taken: List<Area> = if stage.shown == :cabin {
    [aircraft.seating]
  } else {
    signage.on_show.map(signage.area_of)
  }

  live placed =
    labels.place(@wanted, @taken, stage.layout.hollow, lit_points, marks: sparkles.areas_to_avoid)

  <g font-size={font_size}>
    for i, tag in @placed key i {
      stop = @wanted[i].center
      <path class="edge" d={paths.line([stop, tag.center])}/>
      <path d={paths.line([stop, tag.center])}/>
      <circle id="stop-{i + 1}" cx={stop.x} cy={stop.y} r="7"/>
    }
    for i, tag in @placed key i {
      <g
        class="name-tag"
        class.eater={@mentions[i].scoop == @lit}
        transform="translate({tag.center.x} {tag.center.y})"
      >
        <rect x={-tag.width / 2} y={-tag.height / 2} width={tag.width} height={tag.height} rx="7"/>
        <text dy="0.35em">{@mentions[i].text}</text>
      </g>
    }
  </g>
}

// There are no tags during a walk, or with the lights off.
pub fn eater_on_screen() -> page.Rect? { page.rect(".eater") }
