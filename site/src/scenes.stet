// The pictures for the safety instructions. Each is 300 by 170, with its floor at 150.
import ./pictogram { Elephant, ExitSign }

pub view OwnSaltFirst() {
  <path class="rock" d="M300 0 H250 l14 30 l-8 34 l8 30 l-6 56 H300 Z"/>
  <Salt x={270} y={100}/>
  <Elephant x={176} y={150}/>
  <Elephant x={52} y={150} size={0.55}/>
  <Arrow x={214} y={38} length={36}/>
  <Step x={170} y={36} number={1}/>
  <Step x={54} y={74} number={2}/>
}

pub view FollowTeacher() {
  <path class="rock" d="M0 0 H300 V26 l-50 -8 l-60 8 l-70 -10 l-60 10 l-60 -6 Z"/>
  <Elephant x={190} y={150}/>
  <Elephant x={76} y={150} size={0.55} trunk={:reaching}/>
  <Arrow x={42} y={68} length={74}/>
}

pub view AnotherWall() {
  <path class="rock" d="M0 0 H62 l-20 34 l4 40 l-12 36 l4 40 H0 Z"/>
  <Salt x={27} y={120}/>
  <Elephant x={210} y={150}/>
  <Elephant x={94} y={150} size={0.55} trunk={:reaching} faces_left={true}/>
  <path class="arrow" d="M140 92 V78 q0 -22 -22 -22 M140 78 q0 -48 36 -48"/>
  <Arrow x={119} y={56} length={-54}/>
  <Arrow x={175} y={30} length={54}/>
}

pub view FloorLights() {
  <ExitSign x={62} y={44} size={1.15}/>
  <Elephant x={196} y={150}/>
  <Arrow x={112} y={112} length={-80}/>
  <path class="lights" d="M12 160 H300"/>
}

pub view Drought() {
  <circle class="sun" cx="44" cy="40" r="17"/>
  <circle class="rays" cx="44" cy="40" r="28" pathLength="120"/>
  <path class="rock" d="M170 0 H300 V22 l-60 -8 l-52 2 Z"/>
  <path class="line" d="M226 12 q-7 8 0 14 v6 M266 16 q-9 12 0 24 t0 24"/>
  <Salt x={226} y={42}/>
  <Salt x={266} y={74}/>
  <Elephant x={124} y={150} trunk={:raised}/>
}

// This is the only time that she faces us.
pub view FavoredTusk() {
  <path class="hide" d="M106 150 V84 q0 -34 44 -34 t44 34 v66 h-26 v-24 h-36 v24 Z"/>
  for side in [1, -1] {
    <g transform="translate(150 0) scale({side} 1)">
      <path class="ear" d="M20 34 Q74 8 74 56 Q70 94 44 98 Q24 86 20 60 Z"/>
      <path class="tusk" d="M24 78 Q30 104 52 112 Q22 116 12 84 Z"/>
      <Arrow x={116} y={116} length={-52}/>
    </g>
  }
  <path
    class="hide"
    d="M150 22 q32 0 32 32 q0 22 -21 36 l-3 44 q-8 8 -16 0 l-3 -44 q-21 -14 -21 -36 q0 -32 32 -32 Z"
  />
  <circle class="rock" cx="135" cy="56" r="2.6"/>
  <circle class="rock" cx="165" cy="56" r="2.6"/>
}

pub view StowedTrunk() {
  <Elephant x={104} y={150} trunk={:stowed}/>
  <path class="line" d="M206 124 l-4 8 M250 124 l6 26 M234 124 v26"/>
  <path class="chair" d="M184 58 q-2 -10 8 -11 t12 8 l12 53 h42 q8 0 8 9 t-8 9 h-52 q-7 0 -9 -8 Z"/>
  <circle class="window" cx="258" cy="46" r="19"/>
}

pub view DoNotCite() {
  <Elephant x={90} y={150} trunk={:reaching}/>
  <rect class="tusk" x="196" y="46" width="52" height="68" rx="3"/>
  <path class="line" d="M205 60 h34 M205 70 h22 M208 104 v-10 M222 104 v-20 M236 104 v-14"/>
  <circle class="arrow" cx="222" cy="80" r="54"/>
  <path class="arrow" d="M184 42 l76 76"/>
}

view Salt(x: Int, y: Int) {
  <path class="salt" d="M{x} {y - 12} l10.5 6 v12 l-10.5 6 l-10.5 -6 v-12 Z"/>
}

// A negative length points left.
view Arrow(x: Int, y: Int, length: Int) {
  head = if length < 0 { -18 } else { 18 }

  <path class="arrow" d="M{x} {y} h{length - head / 2}"/>
  <path class="arrowhead" d="M{x + length} {y} l{-head} -12 v24 Z"/>
}

view Step(x: Int, y: Int, number: Int) {
  <circle class="arrowhead" cx={x} cy={y} r="13"/>
  <text x={x} y={y + 6}>"{number}"</text>
}
