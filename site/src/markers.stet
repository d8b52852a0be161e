// What singles out a scoop: the ring round the followed one, and the name over one that's walking.
import page
import ./calendar
import ./grid { Point }
import ./invention { invented }
import ./labels
import ./lettering
import ./ring
import ./selection
import ./sparkles
import ./stage

live is_wide = selection.followed is some(scoop) and calendar.fresh.scoops.has(scoop)
live worn = if @is_wide { ring.wide(sparkles.reach) } else { ring.usual }

pub view Markers() {
  if stage.is_moving and selection.lit is some(scoop) and stage.positions.get(scoop) is some(at) {
    <TravelerName name={invented.eater_of(scoop).name} over={at}/>
  }
  if selection.followed is some(scoop) and stage.positions.get(scoop) is some(at) {
    <g id="followed" class.wide={@is_wide} transform="translate({at.x} {at.y})">
      <circle class="halo" r={@worn.radius} stroke-width={@worn.halo}/>
      <circle class="ring" r={@worn.radius} stroke-width={@worn.line}/>
    </g>
  }
}

view TravelerName(name: Str, over: Point) {
  font_size = lettering.size * 4 / 3

  // The letters stand on a line that's about a third of their size below their middle.
  middle = Point(over.x, over.y - @worn.clearance() - font_size / 3)
  room = labels.area_for(name, middle, font_size).in_the_clear()

  <text id="traveler" x={room.center.x} y={room.center.y} dy="0.35em" font-size={font_size}>
    {name}
  </text>
}

// The ring and the name, or whichever of them is drawn.
pub fn on_screen() -> List<page.Rect> { ["#followed", "#traveler"].filter_map(it => page.rect(it)) }
