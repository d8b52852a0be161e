// The slider for the year, which lies over a bar for each year's salt.
import icons { Icon }
import ./calendar
import ./fresh
import ./invention { invented }
import ./onward
import ./years

const eaten_each_year = fresh.eaten_each_year(invented)

// Which bar each scoop is in.
const bar_by_scoop = invented.scoops.map(it => it.year - years.first)

const tallest = eaten_each_year.max() else 1

pub view Timeline() {
  live elephants = invented.herd.members.count(it => it.learned <= calendar.year)

  <div class="timeline">
    <button class="primary play" on.click={calendar.play_or_pause()}>
      if calendar.is_playing {
        <Icon name={icons.pause}/>
        "Pause"
      } else {
        <Icon name={icons.play}/>
        "Play"
      }
    </button>
    <p class="now">
      <strong id="year">"{calendar.year}"</strong>
      <span id="tally">
        "{calendar.eaten.with_noun("scoop", "scoops")}, {@elephants.with_noun("elephant", "elephants")}"
      </span>
      <span id="fresh-tally">{calendar.fresh.summary()}</span>
    </p>
    <div class="track">
      <Bars/>
      <input
        type="range"
        aria-label="Year"
        min={years.first}
        max={years.last}
        value={calendar.year}
        on.input={calendar.go_to(value)}
      />
      <p class="axis">
        <span>"{years.first}"</span>
        <span>"Drag through the years. Bars are scoops eaten, and bands are droughts."</span>
        <span>"{years.last}"</span>
      </p>
    </div>
  </div>
}

view Bars() {
  <div class="bars" aria-hidden="true">
    for drought in years.droughts key drought.from {
      <div
        class="drought"
        class.current={drought.from <= calendar.year <= drought.to}
        style.left="{percent(drought.from - years.first)}%"
        style.width="{percent(drought.to - drought.from + 1)}%"
      >
        <span>{drought.name}</span>
      </div>
    }
    <svg viewBox="{years.first} {0 - tallest} {years.count} {tallest}" preserveAspectRatio="none">
      <path class="to-come" d={bars_until(years.last, eaten_each_year)}/>
      <path class="past" d={bars_until(calendar.year, eaten_each_year)}/>
      if onward.line is some(line) {
        <path class="hers" d={bars_until(line.year, line.tally(bar_by_scoop, years.count))}/>
      }
    </svg>
  </div>
}

fn percent(length: Int) -> F64 { F64(length) * 100.0 / F64(years.count) }

fn bars_until(last: Int, heights: [Int]) -> Text {
  var path = ""
  for year in years.first..=last { path.add("M{year} 0v-{heights[year - years.first]}h1V0z") }

  path
}
