// Which way the card reads the family tree from the lit scoop.
import ./calendar
import ./invention { invented }
import ./lineage { Line, line_of }
import ./selection

pub table Direction | label: Str {
  way_out           | "Way out"
  onward            | "Onward"
}

pub var direction = Direction.way_out

// This is kept apart so that pointing from one of her scoops to another doesn't find her line
// again.
live head: Int? = if @direction == :onward and selection.lit is some(scoop) {
  invented.scoops[scoop].eater
} else {
  none
}

// The line that's picked out. There's none in "Way out", or with the lights off.
pub live line: Line? = @head.map(head => line_of(invented, head, calendar.year))

pub fn choose(wanted: Direction) { @direction = wanted }
