// Where the scoops are on the chart, at rest or on their way to another arrangement.
import ./arrangement { Arrangement }
import ./calendar
import ./grouping { Grouping }
import ./invention { invented }
import ./journey { Journey }
import ./transit { Transit }
import ./viewport

pub var chosen = Arrangement.cave
var transit = Transit.resting_in(:cave)

// This is fixed for a whole transit, so that changing the year doesn't change anyone's turn.
var crowd = 0

pub live is_moving = @transit.is_moving()
pub live leaving = @transit.from
pub live shown = @transit.to
pub live next_stop = @transit.next_stop(@chosen)
pub live is_settled = not @is_moving and @shown == @chosen
pub live layout_left = @leaving.lay_out(invented)
pub live layout = @shown.lay_out(invented)

pub live journeys: List<Journey> = if @is_moving {
  List.filled_by(invented.scoops.size, scoop => Journey(@layout_left, @layout, scoop, @crowd))
} else {
  []
}

// Where each scoop that has been eaten is drawn.
pub live positions = if @is_moving {
  @journeys[..calendar.eaten].map(it => it.position_at(@transit.progress))
} else {
  @layout.centers(calendar.eaten)
}

// The signs wait until the scoops have cleared out from under them.
live is_nearly_there = @transit.nearer_end() == @next_stop

pub live signposted: Grouping? = if @is_nearly_there and @next_stop is :chambers(grouping) {
  grouping
} else {
  none
}

pub fn choose(wanted: Arrangement) {
  // The scoops would walk out of a frame that's zoomed in.
  if wanted != @chosen { viewport.show_all() }
  @chosen = wanted
  if Window.matches_media("(prefers-reduced-motion: reduce)") {
    @transit = Transit.resting_in(wanted)
  }
}

task regroup {
  run while not @is_settled

  var last_frame = await Window.next_frame()
  loop {
    now = await Window.next_frame()
    if not @is_moving { @crowd = calendar.eaten }

    // A hidden tab gets no frames, so a long gap counts as a short one.
    @transit.advance(@chosen, (now - last_frame).round().to_int_clamped(0, 250))
    last_frame = now
  }
}
