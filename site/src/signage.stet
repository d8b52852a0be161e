// The aisles and signs of the chambers. Aisles are only painted on, so they add no hollow area.
import ./calendar
import ./grid { rounded }
import ./grouping { Grouping, Sign }
import ./invention { invented }
import ./labels { Area }
import ./lettering
import ./onward
import ./paths
import ./stage

// Signs that were any larger would run into the chambers.
live scale = min(lettering.scale, 1.5)

pub live on_show: List<Sign> = match (stage.signposted, onward.line) {
  (none, _) => []
  (some(grouping), none) => grouping.way_out_signs(invented, calendar.year)
  (some(grouping), some(line)) => grouping.onward_signs(invented, line)
}

pub view Aisles(grouping: Grouping) {
  <path class="aisles" d={grouping.chambers().map(it => paths.line(it.aisle())).join("")}/>
}

pub view Signs() {
  <g>
    for sign in @on_show key sign.title {
      <g class="sign" transform="translate({sign.at.x} {sign.at.y}) scale({@scale})">
        <text class="title" y="-4">{sign.title}</text>
        <text class="detail" y="30">{sign.detail}</text>
      </g>
    }
  </g>
}

pub fn area_of(sign: Sign) -> Area {
  width = F64(max(sign.title.size * 21, sign.detail.size * 14))
  Area { center: sign.at, width: rounded(width * @scale), height: rounded(76.0 * @scale) }
}
