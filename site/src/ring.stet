// The sizes of the ring that the followed scoop wears, in the chart's units.

// It's a white line on a dark halo. `line` and `halo` are their thicknesses, half on each side of
// the radius.
pub data Ring { radius: Int, line: Int, halo: Int }

pub const usual = Ring { radius: 21, line: 6, halo: 13 }

const wide_halo = 20

// A fresh scoop's ring goes round its sparkle, where it would otherwise be lost.
pub fn wide(sparkle_reach: Int) -> Ring {
  Ring { radius: sparkle_reach + 6, line: 9, halo: wide_halo }
}

// The room that it takes up, from one side of its halo to the other.
pub fn Ring.span(self) -> Int { 2 * (@radius + @halo.ceil_div(2)) }

// How far from the scoop a name has to stand. That's past the thicker halo, whichever ring this is,
// with room to spare for the letters' outline.
pub fn Ring.clearance(self) -> Int { @radius + wide_halo / 2 + 9 }

expect usual.span() == 56 and usual.clearance() == 40
expect wide(28).span() == 88 and wide(28).clearance() == 53
