// What's drawn behind the scoops.
import ./grid
import ./mountain
import ./paths
import ./pictogram { Elephant }

pub view Mountain() {
  live outline = "{paths.line(mountain.skyline)}V{grid.height}H0z"

  <g class="mountain">
    <circle class="sun" cx="2040" cy="96" r="50"/>
    <Cloud x={60} y={250}/>
    <Cloud x={300} y={120}/>
    <Cloud x={1850} y={130}/>
    <clipPath id="rock"><path d={@outline}/></clipPath>
    <path class="rock" d={@outline}/>
    <g class="strata" clip-path="url(#rock)">
      for y in 230..1400 by 150 { <path d="M-40 {y} q560 -20 1100 -70 t1220 40"/> }
    </g>
    <path class="grass" d={paths.line(mountain.skyline[2..])}/>
    <path class="grass" d={paths.line(mountain.skyline[..2])}/>
    <Elephant x={126} y={670} size={0.74}/>
    <Elephant x={38} y={670} size={0.44} trunk={:reaching}/>
  </g>
}

pub view Cloud(x: Int, y: Int) {
  <path
    class="cloud"
    d="M{x} {y} a26 26 0 0 1 20 -44 a42 42 0 0 1 80 -8 a28 28 0 0 1 44 22 a15 15 0 0 1 2 30 z"
  />
}
