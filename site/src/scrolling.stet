// How far the page has to scroll to show something.

// In pixels. It's more than the outline of a ring or a tag.
const margin = 12

// The edges are in pixels from the top of the screen. A positive answer scrolls down.
pub fn distance_to_show(top: Int, bottom: Int, screen_height: Int) -> Int {
  // Whatever fits ends up on the screen, and what's well inside it already doesn't move.
  claim if bottom - top <= screen_height { 0 <= top - result and bottom - result <= screen_height }
  claim if 12 <= top and bottom <= screen_height - 12 { result == 0 }

  spare = min(margin, (screen_height - (bottom - top)) / 2)
  if top < spare { top - spare } else { max(0, bottom + spare - screen_height) }
}

test distance_to_show {
  100, 200, 320 => 0
  400, 450, 320 => 142
  -50, 0, 320   => -62
  400, 710, 320 => 395
}
