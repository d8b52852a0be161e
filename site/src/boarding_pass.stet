// Says who ate the lit scoop, and lists the lessons that led to it or that came after.
import icons { Icon }
import ./cabin { seat_of }
import ./calendar
import ./herd { Elephant }
import ./invention { invented }
import ./line_summary
import ./lineage { Line }
import ./onward { Direction }
import ./route { Route }
import ./selection
import ./years

pub view BoardingPass() {
  <aside aria-label="Boarding pass">
    <Switch/>
    if selection.lit_route is some(route) {
      <Ticket scoop={route.steps[0]}/>
      if onward.line is some(line) { <Pupils line={line}/> } else { <Lessons route={route}/> }
    } else {
      <div class="ticket">
        <h2>"Floor lights are off"</h2>
        <p class="hint">
          "Point anywhere on the chart, and lights will guide you to the exit. Click or tap a scoop to follow it."
        </p>
        <div class="buttons">
          <button class="small" on.click={selection.follow(calendar.eaten - 1)}>
            "Follow the latest scoop"
          </button>
        </div>
      </div>
    }
  </aside>
}

view Switch() {
  <div class="segmented" role="group" aria-label="Direction">
    for direction in Direction.all {
      <button aria-pressed={direction == onward.direction} on.click={onward.choose(direction)}>
        {direction.label}
      </button>
    }
  </div>
}

view Ticket(scoop: Int) {
  live eater = invented.eater_of(scoop)
  live year = invented.scoops[scoop].year
  live weather = if years.drought_in(@year) is some(i) { years.droughts[i].name } else { "Rain" }

  <div class="ticket family-{@eater.family.name}">
    <h2>
      <span>"Scoop {(scoop + 1).with_commas()}"</span> <span id="why-lit">{why_lit(scoop)}</span>
    </h2>
    <p id="eaten-by">"Eaten by " <strong>{@eater.name}</strong> " in {@year}"</p>
    <p class="seat">
      "Seat " <strong>{seat_of(invented.herd, invented.scoops[scoop].eater).label()}</strong>
    </p>
    <dl>
      <div><dt>"Family"</dt><dd>{@eater.family.label}</dd></div>
      <div><dt>"Favors"</dt><dd>{@eater.tusk.label}</dd></div>
      <div><dt>"Weather"</dt><dd>{@weather}</dd></div>
    </dl>
    <div class="buttons">
      <button
        class="small"
        aria-label="Earlier scoop"
        disabled={scoop == 0}
        on.click={selection.follow(scoop - 1)}
      >
        <Icon name={icons.chevron_left}/>"Earlier"
      </button>
      <button
        class="small"
        aria-label="Later scoop"
        disabled={scoop == invented.scoops.size - 1}
        on.click={selection.follow(scoop + 1)}
      >
        "Later"<Icon name={icons.chevron_right}/>
      </button>
      <button class="small ghost" on.click={selection.clear()}>"Lights off"</button>
    </div>
  </div>
}

fn why_lit(scoop: Int) -> Text {
  if selection.followed == scoop { return "Following" }
  if selection.pointed is none and selection.followed is some(awaited) {
    return "Yours is due in {invented.scoops[awaited].year}"
  }

  "Click to follow"
}

view Lessons(route: Route) {
  <div class="lessons">
    <h2>"Who taught whom the way"</h2>
    <ol>
      for i, stop in route.stops.reversed() key i {
        elephant = invented.eater_of(stop)
        <li class="family-{elephant.family.name}">
          <button class="plain" data-tip={lesson_of(elephant)} on.click={selection.follow(stop)}>
            <span class="order">"{i + 1}"</span>
            <Name elephant={elephant}/>
            <Life elephant={elephant}/>
            <span class="dates">{elephant.dates()}</span>
          </button>
        </li>
      }
    </ol>
    <p class="note">
      "Each bar is a life, and each link is the year of a lesson. "
      <Icon name={icons.split}/>
      " marks a calf who tried another wall."
    </p>
  </div>
}

view Name(elephant: Elephant) {
  <span class="name">
    {elephant.name} if elephant.habit == :forked { <Icon name={icons.split}/> }
  </span>
}

// The link reaches up into the row above, which is her teacher's.
view Life(elephant: Elephant) {
  <svg
    class="life"
    viewBox="{years.first - 10} 0 310 20"
    preserveAspectRatio="none"
    aria-hidden="true"
  >
    <rect
      x={elephant.born}
      y="5"
      width={(elephant.died else years.last) - elephant.born}
      height="10"
    />
    if elephant.teacher is not none { <path d="M{elephant.learned} -10V10"/> }
  </svg>
}

fn lesson_of(calf: Elephant) -> Text {
  teacher = calf.teacher else return "{calf.name} {calf.habit.label} in {calf.learned}."
  "{invented.herd.members[teacher].name} taught {calf.name} in {calf.learned}, and she {calf.habit.label}."
}

// A button keeps the focus as it passes from one elephant to the next. If it goes, the tabindex
// keeps the focus in the pass.
view Pupils(line: Line) {
  live head = invented.herd.members[line.head]
  live rows = line_summary.rows_of(invented, line)

  <div class="pupils" role="group" aria-labelledby="whom" tabindex="-1">
    <h2 id="whom">"Whom she taught"</h2>
    <p id="heirs">{line_summary.heirs_text(invented, line)}</p>
    <p id="share">{line_summary.share_text(line.scoops.size, calendar.eaten)}</p>
    <ol>
      <li class="own family-{@head.family.name}">
        <span class="name">"Her own"</span>
        <Portion rows={@rows} row={0}/>
      </li>
      for i, id in line.pupils key i {
        pupil = invented.herd.members[id]
        <li class="family-{pupil.family.name}">
          <button
            class="plain"
            data-tip={lesson_of(pupil)}
            on.click={selection.follow_elephant_so_far(id)}
          >
            <Name elephant={pupil}/>
            <span class="dates">"{pupil.learned}"</span>
            <Portion rows={@rows} row={i + 1}/>
          </button>
        </li>
      }
    </ol>
    if @head.teacher is some(teacher) {
      <button class="small back" on.click={selection.follow_elephant_so_far(teacher)}>
        <Icon name={icons.chevron_left}/>"Back to {invented.herd.members[teacher].name}"
      </button>
    }
    <p class="note">
      "Her line is herself, her pupils, their pupils and so on. Its scoops are red on the timeline. A pupil's row has the year of her lesson, and her own line's scoops. "
      <Icon name={icons.split}/>
      " marks a calf who tried another wall."
    </p>
  </div>
}

// Each bar begins where the one above it ends, so that together they span her line's scoops.
view Portion(rows: List<Int>, row: Int) {
  <svg class="portion" viewBox="0 0 {rows.sum()} 20" preserveAspectRatio="none" aria-hidden="true">
    <rect x={rows[..row].sum()} y="5" width={rows[row]} height="10"/>
  </svg>
  <span class="count">{rows[row].with_commas()}</span>
}
