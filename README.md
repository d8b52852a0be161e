# Your Nearest Salt Exit

This web page charts an invented record of elephants digging for salt, and explains it like an airline
safety card. Ninety elephants eat 2,563 scoops between 1726 and 2025, and none of it happened. The chart is
the cave that they ate, which is also a family tree of who taught whom the way.

You can drag through the years to watch the cave grow, or regroup its scoops by family, drought, tusk or
seat. Point at a scoop, and floor lights lead to the exit, naming each elephant who taught the next. Click
it to follow it, and a boarding pass says who ate it. Switch the pass from "Way out" to "Onward" to see whom
she taught.

## Running it

The card is written in Stet, whose pages are experimental, and it has only been tried in Chromium. You need
Node 22.15 or later, and for the tests, Chromium on the PATH.

    stet run --watch       # serves the page
    stet prove             # proves the claims
    stet test --scripts    # runs the tests
    stet release           # writes the site to site/dist

For example, run `stet run --watch`, and open the address that it prints. Scroll down to "For your safety",
and press "Show the first fork". The year goes back to 1817, and the pass reads "Scoop 230", "Following" and
"Eaten by Flora in 1817". The lights pass three tags, which read "1 Carol", "2 Chausiku" and "3 Flora".

The tests that read screenshots or change the browser's settings are run only by the scripts in test/. Stet
lists them as "Not tested" even with `--scripts`, so look for the scripts' own line.

## What is proved, and what is only tested

The proofs are about the code that works out places, routes and counts. They hold for any record, but don't
rule out that code stopping with an error (a panic). How the page uses those answers, and all that it draws
and says, are only tested, with the card's own record and in a sample of windows and years.

Below, each rule says what is proved of it. **Everything else in these rules is only tested.**

## The brief's rules

These come from SPEC.md, and must always hold.

**The hollowed area equals the salt eaten, in every arrangement.** One scoop is one cell of a honeycomb.
Aisles, seats, seams, lights and sparkles are paint, and don't count as hollow. Scoops may pass over each
other while they walk.
- It's proved that every arrangement gives each scoop a cell of its own, that cells never overlap, and that
  a year's count takes in just the scoops eaten by then. The lists that the chart draws from are proved to
  have each scoop once, under its eater.

**Any scoop can be followed through a transition.** The scoops set off one after another and keep to their
trails. None goes missing, or moves more than three cells in 16 ms at the usual pace, and the ring stays on
its scoop. After a change of mind, the scenery and signs are those of the arrangement that the scoops will
stop in. If the device asks for reduced motion, the scoops and the ring move at once.
- It's proved that each walk begins at the scoop's old place and ends at its new one, and that its path and
  speed don't depend on how many others are walking. The walk's clock is proved never to skip or stall. A
  change of mind can only hurry or reverse it, at up to four times the usual pace.

**Every lit route passes through elephants whose lives overlapped.** In "Way out", the lights, tags and pass
all show that route. On the pass, a bar is a life, which runs to 2025 for the living, and each lesson falls
within both the teacher's bar and the calf's. Outside the cave the same elephants are named, and the lights
take the aisles from each one's scoop, so they may cross a stranger's salt.
- It's proved that a route is an unbroken walk from its scoop to the entrance, through salt that was eaten
  earlier. It names the eater, her teacher and so on back to the first elephant, each alive at the same time
  as the next, and crosses nobody else's salt. In the cave, the path that's worked out for the lights is
  proved to be that route.

**A tunnel continues where a calf followed, and forks where she tried another wall.** Both ways at a fork
are at least five cells long, and a tunnel that's carried on gains at least five. The cave has one more end
than it has forks, and two elephants' salt meets in it only if one taught the other. Habits are judged by
the finished cave, so a fork is marked even before its other branch is dug. A calf who took a side wall at a
tunnel's very end, where nobody else dug on, has carried that tunnel on.
- It's proved that a calf who followed began at least as deep as her teacher ever got, and went deeper,
  counting steps from the entrance. If several pupils did that, just one counts as following, and every
  other calf counts as forking.

**The card says plainly that its data is invented.** The figures on its panels are those of the record.

## The other rules

### The record and the chart

**The record checks each lesson and scoop.** It's made up at build time, and refuses a lesson unless teacher
and calf were both alive, and a scoop unless its eater was alive, knew the way and could reach it.
- It's proved that nothing gets past those checks.

**The salt, the lights and the ring can be seen where the card says that they are, and at that size.** Each
scoop fills its cell with its family's color, and leaves the rock beside it untouched. Each patch is one
elephant, so a seam parts two whose salt meets in one color. Lights, tags and sparkles are drawn over the
salt, in that order, and may cover some. Sparkles and walking scoops pass under the signs. With the lights
off, there's no ring.

**A scoop goes to the chamber whose sign describes it, and a sign's count is its chamber's area.** The
chambers and signs are inside the mountain, with walls between the chambers. A drought's sign also counts
its years.
- It's proved that a scoop is in a chamber just if the sign names its eater's family, her tusk or its year's
  weather, and that in any year the sign's number of scoops is how many of that chamber's cells are hollow.

**Each elephant is seated with all her salt,** on the cushion that has her row's number and her family's
letter. A seat holds 42 scoops, and the record refuses her 43rd.
- It's proved that every scoop is in its eater's seat, that no cell is in two seats, and that each family's
  seats are numbered from 1, in the record's order.

**Name tags cover neither the EXIT sign, each other nor the lit scoop.** They also step off the sparkles and
the wide ring, once the year has stood still for 0.3 seconds, but one with nowhere to go stays. The name
over a walking scoop slides aside to keep off the sign and on the chart.
- A tag's spot is checked on every call, and placing panics if there's none. That tags do find room is only
  tested.
- It's proved that no tag is dropped or shrunk, and that each is on the chart, off the other tags and out of
  the room that's kept for the sign and the lit scoop, even after stepping aside. A walking name is proved
  to keep out of the sign's room, and on the chart unless it's nearly as large. These proofs go by a name's
  estimated size, and not by its drawn letters.

### The years

**A scoop sparkles just if it was eaten in the year shown.** That holds in every arrangement, with the
lights on or off, during walks and while the years play. A sparkle can be found without zooming, on a phone
too. It never blinks, takes no clicks, and leaves its cell's own color showing, even if that's darkened.
Only the followed scoop has a ring, which widens to go round its sparkle.
- It's proved that the list that the sparkles are drawn from has just that year's scoops, each once, and
  that all of them have been dug by then.

**The count under the year is the number of sparkles, and the height of that year's bar.** An elephant who
ate twice counts once, and with no scoops it reads "Nobody came this year". The slider stays still as the
words change.
- It's proved that the height that's worked out for a bar is its year's number of scoops, and that the
  number in "by 14 elephants" is how many ate that year, which is zero just if nothing is fresh.

**Scrolling the page leaves the year and Play as they were,** even if the swipe starts on the timeline. A
finger there picks a year when it lifts, or once it has dragged sideways.

**"Watch the cave grow" waits for the scoops to walk back to the cave.**

### Onward

**"Onward" is about whoever ate the lit scoop, in the year shown.** Her pupils are the calves that she had
taught by then, that year included, and are listed in that order. Her heirs are her pupils, their pupils and
so on, and her line is herself and her heirs. "15 living" counts only heirs, and an elephant is living in
the year of her death.
- It's proved that exactly those pupils and heirs are found. Her line is proved to count as ended just if
  all of it died before that year, and to have ended in the year of the last death.

**A scoop is bright just if its way out of the cave passes through her salt.** That holds in any year and
arrangement, and during walks, when bright salt passes over dark. Other salt is darker, but keeps its place,
size and family's hue. Tags name her and her pupils, and not her teachers. With the lights off, nothing is
darkened or picked out, and the signs read as they do in "Way out".
- It's proved that her line's scoops are exactly those eaten so far whose way out passes through her salt.

**The bright area equals the pass's count for her line.** The pass's rows add up to that count, and so do
the signs' first numbers and the timeline's picked-out parts. Her line's share is rounded to the nearest
percent, and zero reads "under 1%".
- It's proved that a pupil's row counts the scoops of that pupil's line, that the rows add up to the whole
  line's, that a sign gives the line's scoops in its chamber and then all the scoops there, and that
  percents are rounded with halves up.

**Flipping the switch leaves the followed scoop, the year and any walk as they were,** and moves neither the
timeline nor the switch. The card opens on "Way out", and of the other controls, only "Light all their
names" returns it there. The switch stays on the pass while the lights are off.

### Picking a scoop

**A click follows the scoop that the pass offers with "Click to follow".** Pointing lights nothing during a
walk, or just after a button has scrolled the chart into view. Then, and always for a finger, a click or a
tap follows the closest scoop. Dragging a zoomed chart follows no new scoop. If the chart scrolls, zooms or
pans under a resting mouse, the offer stands until the mouse moves. A button on the pass takes the lights
from a resting mouse, but the switch doesn't.

**The keyboard reaches any scoop,** by its eater's name and the order of eating, though not by its place. In
"Onward" it can walk the whole tree. A pupil's row, or "Back to", follows that elephant's last scoop by the
year shown, keeps the year, and keeps the focus in the pass. Escape turns the lights off, except in a menu
or the search box.

**A picked scoop is kept in sight.** Regrouping zooms out, as do the panels' buttons and the passengers'
names. The pass's buttons pan to their scoop if it's at rest, and zoom out during a walk. After a name or a
panel's button picks a scoop, the page scrolls to the tabs, and then on until the ring and the eater's tag
are on the screen, in windows from 320 high. It keeps up while the scoop walks or the years play, and lets
go if the reader scrolls, zooms in or follows another scoop.
- It's proved that the distance that's worked out to scroll shows anything that fits on the screen.

### The passenger list

**Sorted by Lived, the list is in order of birth.** Of two who were born in one year, the one who died first
comes first, and the living come last. Sorting the other way reverses that, but elephants with the same
dates keep the list's usual order. A search finds the dates as they read.

**Heirs cover the whole record,** whatever the year or the switch. They sort as numbers, and a search finds
them, as it does Scoops.

### Screens and settings

**The tabs, key and pass are whole, from 320 wide and at font sizes from 16 to 24.** They wrap where they
don't fit, and their text grows with the font size. The key's six families share one line at the usual size.
Under 20rem wide, they take two lines and the pass stacks. The droughts' names have clear gaps, whichever is
bold, and from 813 wide those are at least 8 pixels.

**In high contrast, light or dark, the card's marks are plain to see.** That covers the slider's handle, the
droughts' bands, the bars, icons and links, the selected tab and direction, and the key's colors, which
match the chart's. The years so far stand out more than those to come.

## Limits

- A tap follows the closest scoop, even on a sparkle. So does a double click or a double tap that zooms.
- A pen is treated as a finger, and isn't tested.
- Choosing a passenger doesn't call off "Watch the cave grow".
- Holding the slider's handle still doesn't pause Play.
- On a phone, the ring can cover part of a sign.
- The card isn't laid out for printing.

## The code

The page is all in site/src. If a file has styles or tests of its own, they're beside it, in a .css or a
.tests file of the same name.

| Part | Files |
|-|-|
| The rules | grid, hollow, herd, record, fresh, habits, route, lineage, line_summary, layout, grouping, chambers, cabin, arrangement, journey, transit |
| Making up the record, from a seed, at build time | invention, digging, mountain, years, names |
| Other plain functions | labels, ring, shades, paths, percents, advice, passengers |
| The page's state, and its scrolling | calendar, stage, selection, onward, viewport, lettering, scrolling |
| The views | app, deck, chart, timeline, lights, sparkles, markers, name_tags, signage, boarding_pass, instructions, manifest |
| The drawings | pictogram, scenes, scenery, aircraft |
| Tests that cut across those files | tree_walk, timeline_touch |
| Tests that the scripts in test/ run, with the programs in test_helpers | way_out_pictures, onward_pictures, salt_pictures, fresh_pictures, high_contrast, font_sizes |
| The tests' helpers | opening, landmarks, reading, measuring, screenshots, settings, samples |

Spec functions, the tests' slow models and the helpers that read the page back are kept apart from the code
that they check, even where they look like copies of it.

The page uses Stet's look, tabs, tooltips, icons, zoomable and data_table. It leaves out tree_view, since
the cave is itself the family tree and a route is one line of it; combobox, since the table's search already
finds an elephant; and shortcuts, since Escape is the only one. The pass's switch is the look's segmented
control and not tabs, since it changes the chart and the timeline too, and has no one panel.
