// The marks on fresh salt. They're paint, and add no hollow area.
import ./calendar
import ./grid
import ./lettering
import ./paths
import ./stage

// How far a sparkle's points are from its scoop. It grows with the lettering, since on a phone a
// cell is under three pixels wide.
pub live reach = 20 + lettering.size / 3

pub view Sparkles() {
  live centers = calendar.fresh.scoops.map(scoop => stage.positions[scoop])

  // The fresh cells are cut out of the sparkles, so that their own colors show.
  <clipPath id="round-fresh-cells">
    <path clip-rule="evenodd" d="M0 0H{grid.width}V{grid.height}H0z{paths.hexagons(@centers)}"/>
  </clipPath>
  <g clip-path="url(#round-fresh-cells)">
    for i, center in @centers key i { <path class="sparkle" d={paths.sparkle(center, @reach)}/> }
  </g>
}
