// The chart with its controls.
import page
import widgets/tabs
import ./arrangement { Arrangement }
import ./boarding_pass { BoardingPass }
import ./calendar
import ./chart { Chart }
import ./grid { Point, rounded }
import ./herd { Family }
import ./onward { Direction }
import ./paths
import ./scrolling
import ./selection
import ./stage
import ./timeline { Timeline }
import ./viewport

table title_of(shown: Arrangement) -> Str {
  :cave               => "The cave"
  :chambers(:family)  => "By family"
  :chambers(:drought) => "By drought"
  :chambers(:tusk)    => "By tusk"
  :cabin              => "Seating plan"
}

table announcement_for(shown: Arrangement) -> Str {
  :cave               => "A tunnel continues where a calf followed her teacher, and forks where she tried another wall."
  :chambers(:family)  => "Families will be seated together. Each wedge is one elephant, oldest salt in the middle."
  :chambers(:drought) => "We apologize for the weather. Salt that was eaten in a drought has been set aside."
  :chambers(:tusk)    => "Left tusks keep left, and right tusks keep right. Calves tend to copy their teachers."
  :cabin              => "Each elephant is seated with all the salt that she ate. Light eaters enjoy extra legroom."
}

table invitation_for(direction: Direction) -> Str {
  :way_out => "Point anywhere to light the way out."
  :onward  => "Point anywhere to see who came after."
}

pub view Deck() {
  <div id="deck" tabindex="-1">
    <section aria-label="The chart">
      <tabs.Tabs
        id="arrangements"
        aria-label="Arrangement"
        items={arrangement.all}
        selected={stage.chosen}
        on.select={stage.choose(value)}
      >
        view label(shown) { {title_of(shown)} }
      </tabs.Tabs>
      <tabs.Panel id="arrangements">
        <Announcement/>
        <Chart/>
        <Key/>
      </tabs.Panel>
      <Timeline/>
    </section>
    <BoardingPass/>
  </div>
}

// Both wordings are laid out, one of them unseen, so that the switch can't change the height.
view Announcement() {
  <div class="announcement">
    for direction in Direction.all {
      <p class.unseen={direction != onward.direction}>
        "{announcement_for(stage.chosen)} "
        <strong>{invitation_for(direction)}</strong>
      </p>
    }
  </div>
}

view Key() {
  <ul class="key" aria-label="Key">
    <li class="unit">
      <span class="swatch"></span>"One cell is one scoop of salt. Each patch is one elephant."
    </li>
    <li class="families">
      for family in Family.all {
        <span class="family-{family.name}"><span class="swatch"></span>{family.label}</span>
      }
    </li>
    <li class="emphasis">
      <span class="fresh">
        <svg viewBox="-8 -8 16 16" aria-hidden="true">
          <path d={paths.sparkle(Point(0, 0), 8)}/>
        </svg>
        "Fresh: eaten this year"
      </span>
      <span class="brightness" class.unseen={onward.line is none}>
        <span><span class="swatch"></span>"Bright: her line"</span>
        <span><span class="swatch darker"></span>"Darker: everyone else"</span>
      </span>
    </li>
  </ul>
}

// The focus comes too, so that the keyboard isn't left far down the page.
pub fn bring_into_view() {
  viewport.show_all()
  selection.ignore_pointer()
  Window.focus("deck")
  Window.scroll_to("deck")
}

// A short window can't show the whole chart, so this goes on to the followed scoop. It keeps up
// until the ring and the tag have stopped moving, unless the reader scrolls, zooms or picks
// another.
pub action bring_scoop_into_view() {
  restart if running

  bring_into_view()
  scoop = selection.followed
  while selection.followed == scoop and viewport.magnification == 1.0 {
    // This is read before the draw, so that the last measurement is of the scoop at rest.
    is_at_rest = stage.is_settled and calendar.is_at_rest
    await next_draw()
    if selection.lit == scoop { scroll_to_ring_and_tag() }
    if is_at_rest { return }

    await next_draw()
    left_at = scroll_position()
    _ = await Window.next_frame()
    if scroll_position() != left_at { return }
  }
}

fn scroll_position() -> Int { -rounded(box_of("html").y) }

fn box_of(selector: Str) -> page.Rect { page.rect(selector) else panic("it's always drawn") }

// The chart may still be zooming out, so this goes by where they'll be once it fills its frame.
fn scroll_to_ring_and_tag() {
  (frame, chart) = (box_of(".zoomable-frame"), box_of("#chart"))
  edges = ["#followed", "#traveler", ".eater"]
    .filter_map(it => page.rect(it))
    .flat_map(it => [it.y, it.y + it.height])
    .map(y => rounded(frame.y + (y - chart.y) * frame.height / chart.height))

  (top, bottom) = (edges.min() else return, edges.max() else return)
  distance = scrolling.distance_to_show(top, bottom, Window.size().1)
  if distance != 0 { Window.scroll("html", 0, scroll_position() + distance) }
}
