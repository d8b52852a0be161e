// What the page tests know about the card. It's written out here, and not taken from the page's
// code, so that a slip there can't change the tests too.
import ./grid { Point }

// The arrangements, as their tabs read from left to right.
pub const tab_titles: List<Text> = [
  "The cave", "By family", "By drought", "By tusk", "Seating plan",
]

// Runs the test that calls it once for each tab.
pub fn each_tab_title() -> Text { tab_titles[each(0..tab_titles.size)] }

// Where the first scoop was eaten, and every way out ends.
pub const door = Point(196, 648)

// These count from 0, so the pass calls them "Scoop 2,175" and "Scoop 2,553".
pub const opening_scoop = 2174
pub const first_scoop_of_2025 = 2552
