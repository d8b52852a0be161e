# Reviews

Nothing below is still open. Each point has been fixed, or is under "Limits" in README.md.

## 2027-01-08, second review, at 1bed05e

Three more bugs, all small, and all on screens or settings that the first review didn't try. I found no panic.
The code hasn't changed since that review, so its three bugs, further down, are still open.

### Bugs, worst first

Each starts from a freshly opened card.

**1. In high contrast, the slider has no handle, and the key has no colors.**
- Input: at 1440 by 900, turn on a high-contrast theme, light or dark, and go to 1890. I used Chromium's
  emulation of `forced-colors: active`.
- Right: there's a handle to drag, the droughts' bands show, and the key says which color is which family.
  The chart keeps its six colors, so it still needs its key.
- Seen: the handle, all five bands and every swatch in the key are gone. The key is six bare names, and the
  timeline still says "bands are droughts". In a dark theme, the bars of the years so far are navy on black,
  and it's the years to come that stand out.

**2. On a phone held sideways, choosing a passenger can leave her off the screen.**
- Input: at 844 by 390, by touch, choose Ekua in the passenger list.
- Right: her scoop and her name are in sight. The list says "Choose a name to light her way out", and
  README.md says that a name scrolls the chart into view.
- Seen: the page stops with the tabs at the top, and the lower 162 of the chart's 429 pixels off the screen.
  Her ring, her tag and the pass are all below the edge, and the only names in sight are Carol, Chausiku and
  Constance. The ring is wholly out of sight for 37 of the 90 elephants in the cave, and for 29 to 35 in the
  other arrangements. At 667 by 375 it's 22 in the cave. Scrolling down finds her.

**3. With larger text on a phone, the "Seating plan" tab is lost altogether.**
- Input: set the browser's default font size to 24 pixels, and open the card at 390 by 800.
- Right: all five tabs can be read and pressed, and the key names all six families.
- Seen: the tab begins 15 pixels past the edge, and the page doesn't scroll sideways. "By tusk" is clipped,
  and the key's "Fig" is off the screen too. At a font size of 20, the tab ends 45 pixels past the edge.
  This is a worse form of the first review's bug 3, at an ordinary phone's width.

### For the owner to decide

An owner could fairly accept these, so I haven't counted them as bugs.

- **Should scrolling past the timeline change the year?** At 390 by 800 the slider lies along the bottom of the
  first screen, where a thumb starts to scroll. A swipe straight up from it, 120 pixels from the left,
  scrolled the page and also went from 2025 to 1814.
- **Should zooming by a double click or a double tap keep the followed scoop?** It follows the scoop that's
  closest to the click, so Barika's route is lost when you zoom in to look at it.
- **Should choosing a passenger call off "Watch the cave grow"?** Press it from "By tusk", and choose Ekua while
  the scoops walk back. Her scoop is lit, and a few seconds later the years start again from 1726, before it was eaten.
- **Should holding the slider's handle pause Play?** Held still for 1.5 seconds, it slid from 1766 to 1795.
- **Should the card print?** With Chromium's default of no backgrounds, the key's colors and the droughts' bands
  are missing, and the first page ends partway through the pass.

### What I tried

All of it was in Chromium, on the built page. I didn't check the counts, routes and areas again.

- All 2,563 scoops by "Earlier", in each arrangement, at 360, 390 and 667 wide, with reduced motion. The tags
  always found room. A zoom button overlapped a tag's words just once, by 6 pixels (scoop 527, seating plan, 667 wide).
- All 90 passengers in each arrangement, in nine windows, including tablets and phones held sideways. I measured
  the drawn letters against their tags, the signs and the pass's edges, and the ring against the screen.
- Reloading, Back with and without the browser's page cache, a script that arrives late, a tab that's frozen
  during a walk, and resizing between 60 and 3,000 wide during a walk with the years playing.
- Double clicks and double taps on names and the panels' buttons, "Watch the cave grow" twice, and a pen.
- The whole Tab order, and Escape with the focus in six places.
- The passenger list's last page and then a filter, and searches with its columns hidden.
- A processor slowed six times. Play took 20 seconds and not 15, and a walk still took 6.

## 2027-01-08, at 03cc410

Three bugs, all small, and all in what can be seen. I found no wrong count, route or area, and no panic.

### Bugs, worst first

Each starts from a freshly opened card.

**1. After a change of mind, the pass's buttons pan to the wrong place, and lose their scoop.**
- Input: at 1440 by 900, press "By family", and two seconds later "The cave". While the scoops are still
  walking back, press "Zoom in" and then "Later".
- Right: scoop 2,176 ends up in the frame. README.md says that the pass's buttons pan to their scoop.
- Seen: the pass says "Scoop 2,176, Following", but the frame shows another part of the cave. The ring is
  about 260 pixels beyond its right edge, and stays there after the walk ends. Changing your mind after
  4.8 seconds loses it too.
- A milder form needs no change of mind. Press "By family", "Zoom in" and "Later" in quick succession, and
  the scoop is out of the frame for about 2.5 seconds.
- In a page test, with `set_frame_rate(10)` and `wait(2s)`, `#followed` ends outside `.zoomable-frame`.

**2. On a phone, a fresh scoop's wide ring hides the number on a sign.**
- Input: at 390 by 800, press "By drought" and "Onward", choose Carol in the passenger list, and drag to 1786.
- Right: The Long Thirst's sign can be read as "50 of 50 scoops". The fresh salt ticket says that the signs
  work as they did.
- Seen: the ring round scoop 109 covers the second 50 and half of "of", with everything at rest. In "Way out"
  in 1789, the ring round scoop 129 covers part of the word "scoops".

**3. In a window under 348 pixels wide, the "Seating plan" tab runs off the screen.**
- Input: open the card at 320 by 640, a size that the card's own tests use.
- Right: all five tabs can be read whole.
- Seen: the last reads "Seating". It ends 28 pixels past the edge, and the page doesn't scroll sideways.
  What's left of it can still be pressed. At 360 it fits.

### For the owner to decide

These look deliberate, so I haven't counted them as bugs.

- **Should a tap on a sparkle follow its fresh scoop?** Sparkles take no clicks, as README.md says. On a phone
  one is 13 pixels wide, and its cell is under 3. In 2001 I tapped 3 pixels left of the middle of each of the
  36, and 28 of those taps followed a scoop from an earlier year.
- **Should a fork be marked before it can be seen?** README.md names this gap. In 1950 Brenda's salt looks like
  the plain end of a tunnel, though her habit is "tried another wall", and the chart says that the cave forks there.
- **Should Escape turn the lights off from an empty search box?** It doesn't, though README.md excepts only menus.

### What I tried

All of it was in Chromium, on the built page, except the sweep of tags.

- 3,600 random steps at 390, 820 and 1440 wide, nearly half of them during walks. They mixed years, Play, tabs,
  zoom, pointing, clicks, the pass, the panels and the passenger list. After each, I compared the area, sparkles,
  fresh count, route, tags, ring, bright salt, heirs and signs with a model of my own. Its record was read
  from the page, and its lessons all fell within both lives.
- Real mouse, key and touch input: pinching, dragging a zoomed chart, dragging the slider away and back, Play
  to the end, Escape, and tooltips on rows that change.
- 88 widths from 320 to 2560, at two heights, for the switch, the slider, the droughts' names, the key and overflow.
- Room for the tags of every route with ten names or more, in each arrangement, at each lettering size from 27
  to 54. On a phone, the opening route's tags got off the sparkles in each year from 1995 on.
- Sorting the passenger list by seven columns, odd searches, and a device in dark mode.
