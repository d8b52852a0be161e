// The chart with its controls.
import widgets/tabs
import ./arrangement { Arrangement }
import ./boarding_pass { BoardingPass }
import ./chart { Chart }
import ./grid { Point }
import ./herd { Family }
import ./onward { Direction }
import ./paths
import ./stage
import ./timeline { Timeline }

pub const id = "deck"

table title_of(shown: Arrangement) -> Str {
  :cave               => "The cave"
  :chambers(:family)  => "By family"
  :chambers(:drought) => "By drought"
  :chambers(:tusk)    => "By tusk"
  :cabin              => "Seating plan"
}

table announcement_for(shown: Arrangement) -> Str {
  :cave               => "A tunnel continues where a calf followed her teacher, and forks where she tried another wall."
  :chambers(:family)  => "Families will be seated together. Each wedge is one elephant, oldest salt in the middle."
  :chambers(:drought) => "We apologize for the weather. Salt that was eaten in a drought has been set aside."
  :chambers(:tusk)    => "Left tusks keep left, and right tusks keep right. Calves tend to copy their teachers."
  :cabin              => "Each elephant is seated with all the salt that she ate. Light eaters enjoy extra legroom."
}

table invitation_for(direction: Direction) -> Str {
  :way_out => "Point anywhere to light the way out."
  :onward  => "Point anywhere to see who came after."
}

pub view Deck() {
  <div id={id} tabindex="-1">
    <section aria-label="The chart">
      <tabs.Tabs
        id="arrangements"
        aria-label="Arrangement"
        items={arrangement.all}
        selected={stage.chosen}
        on.select={stage.choose(value)}
      >
        view label(shown) { {title_of(shown)} }
      </tabs.Tabs>
      <tabs.Panel id="arrangements">
        <Announcement/>
        <Chart/>
        <Key/>
      </tabs.Panel>
      <Timeline/>
    </section>
    <BoardingPass/>
  </div>
}

// Both wordings are laid out, one of them unseen, so that the switch can't change the height.
view Announcement() {
  <div class="announcement">
    for direction in Direction.all {
      <p class.unseen={direction != onward.direction}>
        "{announcement_for(stage.chosen)} "
        <strong>{invitation_for(direction)}</strong>
      </p>
    }
  </div>
}

view Key() {
  <ul class="key" aria-label="Key">
    <li class="unit">
      <span class="swatch"></span>"One cell is one scoop of salt. Each patch is one elephant."
    </li>
    <li class="families">
      for family in Family.all {
        <span class="family-{family.name}"><span class="swatch"></span>{family.label}</span>
      }
    </li>
    <li class="emphasis">
      <span class="fresh">
        <svg viewBox="-8 -8 16 16" aria-hidden="true">
          <path d={paths.sparkle(Point(0, 0), 8)}/>
        </svg>
        "Fresh: eaten this year"
      </span>
      <span class="brightness" class.unseen={onward.line is none}>
        <span><span class="swatch"></span>"Bright: her line"</span>
        <span><span class="swatch darker"></span>"Darker: everyone else"</span>
      </span>
    </li>
  </ul>
}
