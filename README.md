# Your Nearest Salt Exit

An invented record of elephants digging for salt, charted as the cave they ate and explained like an
airline safety card. Ninety elephants eat 2,563 scoops between 1726 and 2025. None of it happened.

- **Drag through the years,** or press Play, to watch the cave grow. That year's fresh salt sparkles.
- **Point anywhere,** and floor lights lead to the exit, naming each elephant who taught the next.
- **Click or tap a scoop** to follow it. Escape turns the lights off, except in a menu or the search box.
- **Switch the pass to "Onward"** to see whom she taught, and what came of it.
- **Regroup** by family, drought or tusk, or into a seating plan. Your scoop wears a ring as it walks.
- Without a pointer, use the buttons on the boarding pass and the panels, or the passenger list.

It's written in Stet, whose pages are experimental. It has only been tried in Chromium.

    stet run --watch       # serves the page
    stet prove             # proves the claims
    stet test --scripts    # runs the tests, which need Node 22.15 or later, and Chromium
    stet release           # writes the site to site/dist

Without `--scripts`, the tests that read screenshots or change the browser's settings are left out. The scripts
in test/ run just those, and the ones for font sizes and high contrast need Chromium on the PATH.
Stet lists them as "Not tested" either way, so look for the scripts' own line.

## The rules that it keeps

"Proved" is about the code that works out places, routes and counts, and holds for any record. It doesn't
rule out that code stopping with an error (a panic). How the page uses those answers, and what it draws and
says, are only tested, and only with the card's own record.

The record is made up at build time. It refuses a lesson unless teacher and calf were both alive, and a scoop
unless its eater was alive, knew the way and could reach it. It's proved that nothing gets past those checks,
and tested that the card's own record passes them.

**The hollowed area equals the salt eaten, in every arrangement.** One scoop is one cell of a
honeycomb. Aisles, seats, seams, lights and sparkles are paint, and don't count as hollow. Scoops may pass
over each other while they walk between arrangements.
- Proved: every arrangement gives each scoop a cell of its own, different cells never overlap, and
  the count for a year takes in just the scoops that were eaten by then. The lists that the chart
  draws from have each scoop once, under its eater.
- Tested: the polygons on the page cover exactly that area, in each arrangement and in several years.

**The salt, the lights and the ring can be seen where the card says that they are, and at that size.**
Lights, name tags and sparkles are drawn over the salt, and may cover some. Walkers pass under the signs.
- Tested by measuring, to within a pixel: each elephant's salt, the opening route's lights and its ring.
  That's done in each arrangement and zoomed in, in a wide window and on a phone, and during a walk.
- Tested in screenshots of 2025: with the lights off, in each arrangement, every scoop fills its cell with
  its family's color, and the rock beside it is untouched, except under a neighbor's sparkle. The opening
  route's lights and ring, and the salt round them, are seen in the cave, during a walk, in the seating plan
  and on a phone. After "Lights off", neither the lights nor the ring is.

**A scoop goes to the chamber whose sign describes it, and a sign's count is its chamber's area.**
- Proved: a scoop is in a chamber just if the sign names its eater's family, her tusk or its year's weather.
  In any year, the sign's number of scoops is how many of that chamber's cells are hollow.
- Tested: where the chambers are. They're inside the mountain, with walls between them. On the page, every
  sign is compared with the patch of salt that's closest to it, in six years.
  The number of years on a drought's sign is only tested too.

**Each patch is one elephant.** Where two elephants' salt meets in one color, a seam parts them. That's
tested, in each arrangement.

**Each elephant is seated with all her salt.** A seat holds 42 scoops, and the record refuses her 43rd.
- Proved: every scoop is in its eater's seat, and no cell is in two seats. Each family's seats are numbered
  from 1, in the record's order.
- Tested: where the seats are. Each elephant's salt is on the cushion that has her row's number and her
  family's letter.

**A tunnel continues where a calf followed, and forks where she tried another wall.** Habits are
judged by the finished cave, and don't change with the year. So a fork is marked even before its other
branch is dug. Twelve of the 19 look like a plain tunnel at first, and Brenda's does from 1932 to 1958.
A calf who took a side wall at a tunnel's very end, where nobody else dug on, has carried that tunnel on.
- Proved: a calf who followed began at least as deep as her teacher ever got, and went deeper, counting steps
  from the entrance. If several pupils did that, just one counts as following. Every other calf counts as forking.
- Tested: that the cave really branches where a calf forked. Both ways at each fork are at least five cells
  long, and the cave has one more end than the panel has forks. Each tunnel that's carried on gains at least
  five cells. Two elephants' salt meets only if one taught the other.

**Any scoop can be followed through a transition.**
- Proved: each scoop's walk begins at its old place and ends at its new one. Its path and speed don't depend
  on how many others are walking. A regrouping's clock runs steadily, and never skips or stalls. Choosing
  another arrangement partway can only hurry or reverse that clock, at up to four times the usual pace.
- Tested: that no scoop jumps on the way. From any arrangement to any other, none moves more than three cells
  in 16 ms at the usual pace. That's tried for every scoop in 2025, and for a few in each other year.
  They set off one after another, and each keeps to its trail. On the page none goes missing, and the
  ring stays on its scoop and keeps to that pace. After a change of mind, the scenery and signs are
  those of the arrangement that the scoops will stop in.
- Regrouping zooms out, as do the panels' buttons and the passenger list. The pass's buttons pan to their
  scoop if it's at rest, and zoom out during a walk. It's tested that each leaves the lit scoop in the frame,
  and that one picked on the pass during a walk stays there, once the frame has glided out.
- "Watch the cave grow" waits for the scoops to walk back to the cave. That's tested too.
- If the device asks for reduced motion, the scoops and the ring move at once.

**Every lit route passes through elephants whose lives overlapped.** Outside the cave, the lights may
cross a stranger's salt. They're paint, and the route is the elephants that they name.
- Proved: a route is an unbroken walk through the cave, from its scoop to the entrance, in salt that
  was eaten earlier. It names the eater, her teacher and so on back to the first elephant, and it
  crosses nobody else's salt. Each of them was alive at the same time as the next. In the cave, the
  path that's worked out for the lights is that route, cell by cell.
- Tested: in "Way out", the lights, tags and pass show that route. They're read back for the first and
  last scoop of all 90 elephants, in each arrangement. Outside the cave the same elephants are named,
  and the lights take the aisles from each one's scoop.

**On the pass, each lesson falls within both the teacher's bar and the calf's.** A bar is a life, and runs
to 2025 for the living.
- Tested: all 90 bars and 89 links are measured on the screen, in a wide window and on a phone. In a
  screenshot, those of the opening route are painted.

**"Onward" is about whoever ate the lit scoop, in the year shown.** Her pupils are the calves that she had
taught by then, that year included. Her heirs are her pupils, their pupils, and so on, and her line is
herself and her heirs. An elephant is living in the year of her death. "15 living" counts only heirs.
- Proved: for any elephant and year, exactly those pupils and heirs are found. Her line counts as ended just
  if all of it died before that year, and it ended in the year of the last death.
- Tested: the number living, the order of her pupils, and the pass's words.

**In "Onward", a scoop is bright just if its way out of the cave passes through her salt.** That holds in
any year and arrangement, and during walks, when bright salt passes over dark. Other salt is darker, but
keeps its place, size and family's hue. Tags name her and her pupils, and not her teachers. With the lights
off, nothing is darkened or picked out, and the signs read as they do in "Way out".
- Proved: her line's scoops are exactly those, of the ones eaten so far, whose way out passes through her salt.
- Tested: that the chart keeps just that salt bright, and where the tags point. That's read back for every
  elephant taught so far, in five years, each with its own arrangement. In screenshots of Ekua's line, each
  uncovered scoop is bright or darker, and in its family's hue, in each arrangement. During a walk, just
  its brightness is read. So is that of 2025's eleven fresh cells, inside their sparkles.

**The bright area equals the pass's count for her line.** The pass's rows add up to that count, and so do
the signs' first numbers and the timeline's picked-out parts. Her line's share is rounded to the nearest
percent, halves up, and zero reads "under 1%".
- Proved: a pupil's row counts the scoops of that pupil's line, and the rows add up to the whole line's. A sign
  gives the line's scoops in its chamber, and then all the scoops there. Percents are rounded with halves up.
- Tested: the timeline's picked-out parts, the words "under 1%", and that the page shows the right numbers.
  They're added up for every elephant taught so far, in five years. The bar for 1890 is also read from a screenshot.

**Flipping the switch never changes the followed scoop or the year, or disturbs a walk.** The card opens on
"Way out", and only "Light all their names" returns it there. The switch stays on the pass while the lights
are off. That's all tested, with flips during a walk and while the years play.

**The whole tree can be walked by keys.** A pupil's row, or "Back to", follows that elephant's last scoop
by the year shown. The year doesn't change, and the focus stays in the pass. That's tested, down to all 90
elephants and back.

**A scoop is shown as fresh just if it was eaten in the year shown.** It wears a sparkle, which can be found
without zooming, on a phone too. That holds in every arrangement, with the lights on or off, during walks and
while the years play. Nothing blinks, and only the followed scoop has a ring. If that scoop is fresh, its ring
widens to go round the sparkle. A fresh cell keeps its own color, so in "Onward" it can be darker and still
sparkle. Sparkles are drawn over the lights and tags, and under the signs. They take no clicks.
- Proved: the list that the sparkles are drawn from has just that year's scoops, each once, and all of them
  have been dug by then.
- Tested: that the sparkles are on those scoops. That's read back for all 300 years in the cave, and for
  sample years during walks to the other arrangements, with the years playing. In screenshots, those of 1850
  are seen on a phone in each arrangement and during a walk, and the ring is seen among the 36 of 2001.

**The count under the year is the number of fresh scoops on the chart, and the height of that year's bar.**
An elephant who ate twice that year counts once. With no scoops it reads "Nobody came this year". The slider
stays still as the words change.
- Proved: the height that's worked out for a year's bar is its number of fresh scoops. The number in "by 14
  elephants" is how many ate that year, and it's zero just if nothing is fresh.
- Tested: the words, the sparkles and the bar on the page, in all 300 years. The slider is measured in five windows.

**A click follows the scoop that the pass offers with "Click to follow".** Pointing lights nothing during
a walk, or just after a panel's button or a passenger's name has scrolled the chart into view. Then, and
always for a finger, a click or a tap follows the closest scoop. Dragging a zoomed chart follows no new scoop.
If the chart scrolls, zooms or pans under a resting mouse, the offer stands until the mouse moves.
A button on the pass takes the lights from a resting mouse. The switch picks no scoop, so it leaves them.
- Tested: clicks on the corners of scoops, in each arrangement, with the window, year and zoom drawn
  at random. Each of the other cases has an example.

**Scrolling the page leaves the year and Play as they were,** even if the swipe starts on the timeline. A finger
there picks a year when it lifts, or once it has dragged sideways.
- Tested: taps, and drags and swipes in eleven directions, on an emulated phone. A pen is treated as a finger,
  and isn't tested.

**A scoop that's picked by a passenger's name or a panel's button ends up on the screen,** with its ring and its
eater's tag, in windows from 320 high. The page scrolls to the tabs, and then as much further as it must. It keeps
up while the scoop walks or the years play, and lets go if the reader scrolls, zooms in or follows another scoop.
- Proved: the distance that's worked out to scroll shows anything that fits on the screen.
- Tested: measuring the ring and the tag, that they fit, and the scrolling itself. All 90 passengers are tried
  in each arrangement, with one short window to an arrangement. A few picks are made during walks, Play and zooming.

**The keyboard reaches any scoop by its eater's name and the order of eating.** It can't pick one by its
place.

**No name tag covers the EXIT sign, another tag or the lit scoop.** The name over a walking scoop
slides aside to keep off the sign, and to stay on the chart.
- Checked on every call: a tag takes a spot only if it's on the chart, off the other tags, and out of the room
  that's kept for the sign and the lit scoop. If it finds no such spot, placing panics.
- Proved: no tag gets past that check, and none is dropped or shrunk. A walking name keeps out of the sign's
  room, and stays on the chart unless it's nearly as large as the chart. Both proofs go by a name's estimated
  size, and not by its drawn letters.
- Tested: that tags find room, for every route and every eater's pupils, in each arrangement, at the
  smallest and the largest lettering. The sign is drawn inside its room. On the page, sample routes are
  measured in windows from 360 to 1920 wide.

**Name tags step off the sparkles, once the year has stood still for 0.3 seconds.** They don't dodge while the
years play or are dragged through, or they'd jump about. A tag with nowhere to go stays, under the sparkle.
- Proved: a tag that steps aside still keeps off the EXIT sign, the other tags and the lit scoop, as above.
- Tested: that tags get off the sparkles and the wide ring, on the page in three years. A route of each elephant
  is also tried against the busiest year's sparkles, in each arrangement.

**Sorted by Lived, the passenger list is in order of birth.** Of two who were born in one year, the one
who died first comes first, and the living come last. Sorting the other way reverses that. Elephants
with the same dates keep the list's usual order, in both directions. A search finds the dates as they read.
- Tested: the whole list, both ways, by the header and by a phone's "Sort by", under five mixes of search
  and filter.

**The passenger list's Heirs cover the whole record,** whatever the year or the switch. They sort as numbers,
and a search finds them, as it does Scoops. The sorted column is tested, in a wide window and on a phone.

**Each sign is on the rock, and the key's six families share one line at the usual font size.** Both are
measured on a phone, at 1280 by 640 and at 1440 by 900.

**The tabs, key and pass are whole, from 320 wide and at font sizes from 16 to 24.** They wrap where they don't
fit, and their text grows with the font size. Under 20rem wide, the families take two lines and the pass stacks.
- Tested: at 16, 20 and 24, in eight widths, no part of them is cut, covered or off the screen.

**In high contrast, light or dark, the handle, the droughts' bands, the key's colors and the pass's links are
plain to see.** The key's colors match the chart's, and the years so far stand out more than those to come.
- Tested in screenshots, in Chromium's own two themes: all of that in 1890, her line's part of a bar, and that
  each swatch, bar and icon stands out from the page, as do the selected tab and direction.

**Flipping the switch moves neither the timeline nor the switch, and the droughts' names have clear gaps.**
The key and the announcement keep room for both settings. The flip is measured in each arrangement, in six windows
from 320 to 1440 wide. The gaps are at least 8 pixels in four windows from 813 to 1440 wide, whichever name is bold.

**The card says that its data is invented.** That's tested. So are the figures on its panels.

## Limits

- A tap follows the closest scoop, even on a sparkle. So does a double click or a double tap that zooms.
- Forks are marked by the finished cave, whatever the year.
- Escape in the search box leaves the lights on.
- Choosing a passenger doesn't call off "Watch the cave grow".
- Holding the slider's handle still doesn't pause Play.
- On a phone, the ring can cover part of a sign.
- The card isn't laid out for printing.

## The code

The page is all in site/src. So are screenshots.mjs, settings.mjs and chromium.sh, which only serve the tests.

| Part | Files |
|-|-|
| The rules | grid, hollow, herd, record, fresh, habits, route, lineage, legacy, layout, grouping, chambers, cabin, arrangement, journey, transit |
| Making up the record, from a seed, at build time | invention, digging, mountain, years, names |
| Other plain functions | labels, shades, paths, advice, passengers, scrolling |
| The page's state | calendar, stage, selection, onward, viewport, lettering |
| The views | app, deck, chart, timeline, lights, sparkles, name_tags, signage, boarding_pass, instructions, manifest |
| The drawings | pictogram, scenes, scenery, aircraft |

The page uses Stet's look, tabs, tooltips, icons, zoomable and data_table. It leaves out tree_view,
since the cave is itself the family tree and a route is one line of it; combobox, since the table's
search already finds an elephant; and shortcuts, since Escape is the only one. The pass's switch is the
look's segmented control and not tabs, since it changes the chart and the timeline too, and has no one panel.
