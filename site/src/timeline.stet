// The slider for the year, which lies over a bar for each year's salt.
import icons { Icon }
import ./calendar
import ./fresh
import ./invention { invented }
import ./onward
import ./years

const eaten_each_year = fresh.eaten_each_year(invented)

// Which bar each scoop is in.
const bar_by_scoop = invented.scoops.map(it => it.year - years.first)

const tallest = eaten_each_year.max() else 1

pub view Timeline() {
  live elephants = invented.herd.members.count(it => it.learned <= calendar.year)

  <div class="timeline">
    <button class="primary play" on.click={calendar.play_or_pause()}>
      if calendar.is_playing {
        <Icon name={icons.pause}/>
        "Pause"
      } else {
        <Icon name={icons.play}/>
        "Play"
      }
    </button>
    <p class="now">
      <strong id="year">"{calendar.year}"</strong>
      <span id="tally">
        "{calendar.eaten.with_noun("scoop", "scoops")}, {@elephants.with_noun("elephant", "elephants")}"
      </span>
      <span id="fresh-tally">{calendar.fresh.summary()}</span>
    </p>
    <div class="track">
      <Bars/>
      <Slider/>
      <p class="axis">
        <span>"{years.first}"</span>
        <span>"Drag through the years. Bars are scoops eaten, and bands are droughts."</span>
        <span>"{years.last}"</span>
      </p>
    </div>
  </div>
}

// Where a finger landed, and the year that it would pick.
data Touch { x: F64, y: F64, year: Int? = none }

// In pixels. By this far, the browser has decided whether a finger is scrolling.
const drag_distance = 16.0

fn Touch.is_drag_to(self, event: PointerEvent) -> Bool {
  (event.client_x - @x).abs() > max(drag_distance, (event.client_y - @y).abs())
}

// The browser moves a slider as soon as a finger lands, even if it goes on to scroll the page. So
// that year is held back until the finger lifts or drags sideways. A scroll has no pointerup, and
// may move the slider until its touchend.
view Slider() {
  var undecided: Touch? = none

  <input
    type="range"
    aria-label="Year"
    min={years.first}
    max={years.last}
    value={calendar.year}
    on.input={
      if edit @undecided is some(touch) { touch.year = value } else { calendar.go_to(value) }
    }
    on.pointerdown={
      is_mouse = not event.touch and not event.pen
      @undecided = if is_mouse { none } else { Touch { x: event.client_x, y: event.client_y } }
    }
    on.pointermove={if @undecided is some(touch) and touch.is_drag_to(event) { @undecided = none }}
    on.pointerup={if @undecided.take()?.year is some(year) { calendar.go_to(year) }}
    on.touchend={@undecided = none}
    on.touchcancel={@undecided = none}
  />
}

view Bars() {
  <div class="bars" aria-hidden="true">
    for drought in years.droughts key drought.from {
      <div
        class="drought"
        class.current={drought.from <= calendar.year <= drought.to}
        style.left="{percent(drought.from - years.first)}%"
        style.width="{percent(drought.to - drought.from + 1)}%"
      >
        <span>{drought.name}</span>
      </div>
    }
    <svg viewBox="{years.first} {0 - tallest} {years.count} {tallest}" preserveAspectRatio="none">
      <path class="to-come" d={bars_until(years.last, eaten_each_year)}/>
      <path class="past" d={bars_until(calendar.year, eaten_each_year)}/>
      if onward.line is some(line) {
        <path class="hers" d={bars_until(line.year, line.tally(bar_by_scoop, years.count))}/>
      }
    </svg>
  </div>
}

fn percent(length: Int) -> F64 { F64(length) * 100.0 / F64(years.count) }

fn bars_until(last: Int, heights: [Int]) -> Text {
  var path = ""
  for year in years.first..=last { path.add("M{year} 0v-{heights[year - years.first]}h1V0z") }

  path
}
