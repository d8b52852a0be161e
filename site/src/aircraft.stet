// What's drawn behind the seating plan. It's cut from the same rock as the mountain.
import ./cabin { Seat, seats_of }
import ./grid { Point }
import ./herd { Family }
import ./invention { invented }
import ./labels { Area }
import ./layout { exit }
import ./scenery { Cloud }

const seats = seats_of(invented.herd)
const rows = seats.map(it => it.row).max() else 0

// Name tags stay outside this, so that they hide no seat.
pub const seating = Area { center: Point(1260, exit.y), width: 1740, height: 760 }

pub view Aircraft() {
  <Cloud x={60} y={300}/>
  <Cloud x={420} y={150}/>
  <Cloud x={140} y={1090}/>
  <Cloud x={1660} y={1150}/>
  <path class="trunk" d="M200 {exit.y} H90 q-56 0 -56 52 q0 44 44 44"/>
  <Side/>
  <g transform="translate(0 {2 * exit.y}) scale(1 -1)"><Side/></g>

  for seat in seats key seat.label() {
    corner = seat.corner()
    <g transform="translate({corner.column * grid.cell_width} {corner.center().y})">
      <rect class="cushion" x="-2" y="-11" width="86" height="94" rx="12"/>
      <path class="backrest" d="M48 -12 H72 q12 0 12 12 v72 q0 12 -12 12 H48"/>
    </g>
  }
  for row in 1..=rows {
    top = seats.filter(it => it.row == row).map(it => it.corner()).min_by(it => it.row)
      else continue
    <text x={top.column * grid.cell_width + 41} y={top.center().y - 20}>"{row}"</text>
  }
  for family in Family.all {
    <text class="letter" x="425" y={Seat { row: 1, family }.corner().center().y + 50}>
      {family.seat}
    </text>
  }
}

// The upper half, which is mirrored to make the lower.
view Side() {
  <path class="tusk" d="M240 470 Q120 400 30 470 Q120 440 220 530 Z"/>
  <rect class="engine" x="890" y="140" width="190" height="70" rx="30"/>
  <rect class="engine" x="1070" y="50" width="190" height="62" rx="27"/>
  <path class="wing" d="M780 290 L1330 8 H1500 L1380 290 Z M1860 330 L2130 110 H2225 L2170 440 Z"/>
  <path class="fuselage" d="M189 649 C189 450 300 268 520 268 H1800 C2080 268 2232 400 2232 649 Z"/>
  <path class="cockpit" d="M262 612 Q266 520 312 452 l40 26 Q316 536 312 612 Z"/>
}
