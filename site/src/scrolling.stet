// Scrolls the page back to the chart, when a button further down has changed what it shows.
import page
import ./calendar
import ./chart
import ./deck
import ./grid { rounded }
import ./markers
import ./name_tags
import ./selection
import ./stage
import ./viewport

// In pixels. It's more than the outline of a ring or a tag.
const margin = 12

// The focus comes too, so that the keyboard isn't left far down the page.
pub fn bring_deck_into_view() {
  viewport.show_all()
  selection.ignore_pointer()
  Window.focus(deck.id)
  Window.scroll_to(deck.id)
}

// A short window can't show the whole chart, so this goes on to the followed scoop. It keeps up
// until the ring and the tag have stopped moving, unless the reader scrolls, zooms or picks
// another.
pub action bring_scoop_into_view() {
  restart if running

  bring_deck_into_view()
  scoop = selection.followed
  while selection.followed == scoop and viewport.magnification == 1.0 {
    // This is read before the draw, so that the last measurement is of the scoop at rest.
    is_at_rest = stage.is_settled and calendar.is_at_rest

    // The ring and the tag can't be measured until they're drawn in their latest places.
    await next_draw()
    if selection.lit == scoop { scroll_to_ring_and_tag() }
    if is_at_rest { return }

    // That scroll only happens at the next draw, and mustn't be taken for the reader's.
    await next_draw()
    left_at = scroll_position()

    // The scoops take their next step. If the page has moved meanwhile, the reader moved it.
    _ = await Window.next_frame()
    if scroll_position() != left_at { return }
  }
}

fn scroll_position() -> Int {
  whole_page = page.rect("html") else panic("it's always drawn")
  -rounded(whole_page.y)
}

// The chart may still be zooming out, so this goes by where they'll be once it fills its frame.
fn scroll_to_ring_and_tag() {
  var boxes = markers.on_screen()
  if name_tags.eater_on_screen() is some(tag) { boxes.push(tag) }
  (frame, zoomed) = (viewport.frame_on_screen(), chart.on_screen())
  edges = boxes
    .flat_map(it => [it.y, it.y + it.height])
    .map(y => rounded(frame.y + (y - zoomed.y) * frame.height / zoomed.height))

  (top, bottom) = (edges.min() else return, edges.max() else return)
  distance = distance_to_show(top, bottom, Window.size().1)
  if distance != 0 { Window.scroll("html", 0, scroll_position() + distance) }
}

// The edges are in pixels from the top of the screen. A positive answer scrolls down.
fn distance_to_show(top: Int, bottom: Int, screen_height: Int) -> Int {
  // Whatever fits ends up on the screen, and what's well inside it already doesn't move.
  claim if bottom - top <= screen_height { 0 <= top - result and bottom - result <= screen_height }
  claim if 12 <= top and bottom <= screen_height - 12 { result == 0 }

  spare = min(margin, (screen_height - (bottom - top)) / 2)
  if top < spare { top - spare } else { max(0, bottom + spare - screen_height) }
}

test distance_to_show {
  100, 200, 320 => 0
  400, 450, 320 => 142
  -50, 0, 320   => -62
  400, 710, 320 => 395
}
