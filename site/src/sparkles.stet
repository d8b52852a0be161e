// The marks on fresh salt. They're paint, and add no hollow area.
import ./calendar
import ./fresh { fresh_in }
import ./grid
import ./invention { invented }
import ./labels { Area }
import ./lettering
import ./paths
import ./ring
import ./selection
import ./stage

// How far a sparkle's points are from its scoop. It grows with the lettering, since on a phone a
// cell is under three pixels wide.
pub live reach = 20 + lettering.size / 3

// The room that name tags leave for the sparkles. It waits for the year to stop, or the tags would
// jump about while the years play.
pub live areas_to_avoid: List<Area> = fresh_in(invented, calendar.resting_year).scoops
  .map(scoop => {
    size = if selection.followed == scoop { ring.wide(@reach).span() } else { 2 * @reach }
    Area { center: stage.layout.center_of(scoop), width: size, height: size }
  })

pub view Sparkles() {
  live centers = calendar.fresh.scoops.map(scoop => stage.positions[scoop])

  // The fresh cells are cut out of the sparkles, so that their own colors show.
  <clipPath id="round-fresh-cells">
    <path clip-rule="evenodd" d="M0 0H{grid.width}V{grid.height}H0z{paths.hexagons(@centers)}"/>
  </clipPath>
  <g clip-path="url(#round-fresh-cells)">
    for i, center in @centers key i { <path class="sparkle" d={paths.sparkle(center, @reach)}/> }
  </g>
}
