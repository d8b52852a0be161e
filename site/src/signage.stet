// The aisles and signs of the chambers. Aisles are only painted on, so they add no hollow area.
import ./grouping { Grouping, Sign }
import ./labels { Area }
import ./paths
import ./stage

pub view Signage(grouping: Grouping) {
  <g>
    <path class="aisles" d={grouping.chambers().map(it => paths.line(it.aisle())).join("")}/>
    for sign in stage.signs key sign.title {
      <g class="sign" transform="translate({sign.at.x} {sign.at.y})">
        <text class="title" y="-4">{sign.title}</text>
        <text class="detail" y="30">{sign.detail}</text>
      </g>
    }
  </g>
}

pub fn area_of(sign: Sign) -> Area {
  Area { center: sign.at, width: max(sign.title.size * 21, sign.detail.size * 14), height: 76 }
}
