# Your Nearest Salt Exit

An invented record of elephants digging for salt, charted as the cave they ate and explained like an
airline safety card. Ninety elephants eat 2,563 scoops between 1726 and 2025. None of it happened.

- **Drag through the years,** or press Play, to watch the cave grow.
- **Point anywhere,** and floor lights lead to the exit, naming each elephant who taught the next.
- **Click or tap a scoop** to follow it. Escape turns the lights off.
- **Regroup** by family, drought or tusk, or into a seating plan. Your scoop wears a ring as it walks.
- Without a pointer, use the buttons on the boarding pass and the panels, or the passenger list.

It's written in Stet, whose pages are experimental. It has only been tried in Chromium.

    stet run --watch    # serves the page
    stet prove          # proves the claims
    stet test           # runs the tests, which need Node 22.15 or later, and Chromium
    stet release        # writes the site to site/dist

## The rules that it keeps

The proofs cover the rules' code, for calls that return. What the page draws from it is only tested.

**The hollowed area equals the salt eaten, in every arrangement.** One scoop is one cell of a
honeycomb. Aisles, seats and lights are paint, and don't count as hollow. Scoops may pass over each
other while they walk between arrangements.
- Proved: every arrangement has as many cells as the record has scoops, different cells never
  overlap, and the count for a year takes in just the scoops that were eaten by then.
- Checked whenever an arrangement is laid out: no two scoops get the same cell. It's proved that no
  layout gets past that check, and tested that the card's five all pass it.
- Tested: the polygons on the page cover exactly that area, in each arrangement and in several years.

**Any scoop can be followed through a transition.**
- Proved: each scoop's walk begins at its old place and ends at its new one. Choosing another
  arrangement partway can only hurry or reverse the walk, and never skips it.
- Tested: between any two arrangements, no scoop moves more than three cells in 16 ms at the usual
  pace. None goes missing, and the ring stays on its scoop.
- If the device asks for reduced motion, the scoops and the ring move at once.

**Every lit route passes through elephants whose lives overlapped.**
- Proved: a route is an unbroken walk through the cave, from its scoop to the entrance, in salt that
  was eaten earlier. It names the eater, her teacher and so on back to the first elephant, and it
  crosses nobody else's salt. Each of them was alive at the same time as the next.
- Tested: the lights, name tags and boarding pass show that route. Outside the cave the same elephants
  are named, and the lights take the aisles from each one's scoop.

**A click follows the scoop that the pass offers with "Click to follow".** Where pointing has lit
nothing, a click or a tap follows the closest scoop. That's so for a finger, while the scoops walk,
and just after a button has scrolled the chart into view. Dragging a zoomed chart follows no new scoop.
- Tested: clicks on the corners of scoops, in each arrangement, with the window, year and zoom drawn
  at random. Each of the other cases has an example.

**No name tag covers the EXIT sign.** Nor does the name over a walking scoop, which slides aside.
- Proved: placing tags never puts one in the room that's kept for the sign, and never drops or
  shrinks one. A name that slides aside ends up outside that room.
- Tested: the sign is drawn inside its room, and the names on the page keep off it. The tags of
  sample routes are also on the chart and off each other, in windows from 360 to 1920 wide. In the
  seating plan at a phone's lettering, where room is scarcest, placing them is tried for every route.

**The card says that its data is invented.** That's tested. So are the figures on its signs and
panels, and which chamber or seat a scoop goes to.

## The code

It's all in site/src.

| Part | Files |
|-|-|
| The rules | grid, hollow, herd, record, route, layout, arrangement, journey, transit |
| Making up the record, from a seed, at build time | invention, digging, mountain, years, names |
| Other plain functions | grouping, chambers, cabin, labels, shades, paths, advice, passengers |
| The page's state | calendar, stage, selection, lettering |
| The views | app, deck, chart, timeline, lights, name_tags, signage, boarding_pass, instructions, manifest |
| The drawings | pictogram, scenes, scenery, aircraft |

The page uses Stet's look, tabs, tooltips, icons, zoomable and data_table. It leaves out tree_view,
since the cave is itself the family tree and a route is one line of it; combobox, since the table's
search already finds an elephant; and shortcuts, since Escape is the only one.
