// The card's one elephant, who is never surprised.

pub table Trunk | path: Str {
  hanging       | "M52 -62 Q64 -56 63 -36 V-20 Q63 -12 71 -13"
  reaching      | "M52 -62 Q62 -56 72 -50 Q84 -45 95 -53"
  raised        | "M52 -62 Q74 -60 76 -84 Q77 -98 85 -103"
  stowed        | "M52 -62 Q64 -56 63 -36 V-20 Q63 -7 77 -7 H112"
}

// She's about 100 units tall, faces right, and stands on (x, y).
pub view Elephant(
  x: Int,
  y: Int,
  size: F64 = 1.0,
  trunk: Trunk = :hanging,
  faces_left: Bool = false,
) {
  <g
    class="elephant"
    class.calf={size < 0.7}
    transform="translate({x} {y}) scale({if faces_left { -size } else { size }} {size})"
  >
    <path class="tail" d="M-52 -62 Q-63 -54 -62 -34"/>
    <path class="far" d="M-30 -40 V0 H-14 V-40 Z M2 -40 V0 H18 V-40 Z"/>
    <path
      class="hide"
      d="M-54 0 V-54 Q-54 -86 -20 -86 H12 Q36 -86 36 -56 V0 H17 V-28 Q-10 -22 -35 -30 V0 Z"
    />
    <path class="trunk-edge" d={trunk.path}/>
    <circle class="hide" cx="37" cy="-70" r="23"/>
    <path class="trunk" d={trunk.path}/>
    <path class="tusk" d="M47 -55 Q62 -42 82 -47 Q62 -32 43 -48 Z"/>
    <path class="far" d="M31 -88 Q2 -102 -1 -72 Q0 -48 18 -43 Q33 -50 31 -88 Z"/>
    <circle class="eye" cx="46" cy="-74" r="2.4"/>
  </g>
}

// (x, y) is the middle of the sign.
pub view ExitSign(x: Int, y: Int, size: F64 = 1.0) {
  <g class="exit-sign" transform="translate({x} {y}) scale({size})">
    <rect x="-38" y="-14" width="76" height="28" rx="4"/>
    <path d="M-32 0 l9 -8 v5 h7 v6 h-7 v5 z"/>
    <text x="11" y="6">"EXIT"</text>
  </g>
}
