// The chart of the cave.
import page
import ./aircraft { Aircraft }
import ./calendar
import ./grid { Point, rounded }
import ./invention { invented }
import ./labels { exit_sign }
import ./lights { Lights }
import ./markers { Markers }
import ./onward
import ./paths
import ./pictogram { ExitSign }
import ./scenery { Mountain }
import ./selection
import ./shades { seams_in, shades_of }
import ./signage { Aisles, Signs }
import ./sparkles { Sparkles }
import ./stage
import ./viewport { Viewport }

const scoops_by_eater = invented.scoops_by_eater()
const shade_by_eater = shades_of(invented.herd)

pub view Chart() {
  <Viewport>
    <svg
      id="chart"
      viewBox="0 0 {grid.width} {grid.height}"
      role="presentation"
      on.pointermove={if not event.touch { selection.point_at(on_chart(event)) }}
      on.pointerleave={selection.point_at(none)}
      on.click={
        point = on_chart(event)
        if event.touch { selection.follow_closest(point) } else { selection.click_at(point) }
      }
    >
      <g class="backdrop" class.away={stage.next_stop == :cabin}><Mountain/></g>
      <g class="backdrop" class.away={stage.next_stop != :cabin}><Aircraft/></g>
      if stage.next_stop is :chambers(grouping) { <Aisles key={grouping} grouping={grouping}/> }
      <ExitSign x={exit_sign.center.x} y={exit_sign.center.y} size={1.9}/>
      if stage.is_moving { <Footprints/> }
      <Salt/>
      if not stage.is_moving { <Seams/> }
      <Lights/>

      // No light or tag can hide a sparkle, and no sparkle can hide a sign, a walker's name or the
      // ring.
      <Sparkles/>
      <Signs/>
      <Markers/>
    </svg>
  </Viewport>
}

// When it's zoomed in, this is larger than its frame.
pub fn on_screen() -> page.Rect { page.rect("#chart") else panic("it's always drawn") }

fn on_chart(event: PointerEvent) -> Point {
  scale = F64(grid.width) / max(event.width, 1.0)
  Point(rounded(event.x * scale), rounded(event.y * scale))
}

// Faint marks show where the scoops have come from.
view Footprints() {
  <path class="footprints" d={paths.hexagons(stage.layout_left.centers(calendar.eaten))}/>
}

// Each elephant's scoops are one path, which is far quicker to move than an element for each scoop.
view Salt() {
  live named: List<Int> = if onward.line is none and selection.lit_route is some(route) {
    route.stops.map(stop => invented.scoops[stop].eater)
  } else {
    []
  }

  // Bright salt is drawn last, so that dark salt can't hide it during a walk.
  live order = List.filled_by(invented.herd.members.size, id => id).sorted_by(id => not is_dark(id))

  <g class="salt" class.dimmed={not @named.is_empty() and not stage.is_moving}>
    for id in @order key id {
      <path
        id="salt-{id}"
        class="family-{invented.herd.members[id].family.name} shade-{shade_by_eater[id]}"
        class.named={@named.has(id)}
        class.darkened={is_dark(id)}
        d={paths.hexagons(scoops_by_eater[id].filter_map(scoop => stage.positions.get(scoop)))}
      />
    }
  </g>
}

fn is_dark(elephant: Int) -> Bool { onward.line is some(line) and not line.has(elephant) }

view Seams() {
  live seams = seams_in(invented, stage.layout.hollow)
  live on_show = @seams.filter(it => it.later < calendar.eaten)

  <path class="seams" d={@on_show.map(it => paths.line(it.ends)).join("")}/>
}
