# Reviews

## 2027-01-08, at 03cc410

Three bugs, all small, and all in what can be seen. I found no wrong count, route or area, and no panic.

### Bugs, worst first

Each starts from a freshly opened card.

**1. After a change of mind, the pass's buttons pan to the wrong place, and lose their scoop.**
- Input: at 1440 by 900, press "By family", and two seconds later "The cave". While the scoops are still
  walking back, press "Zoom in" and then "Later".
- Right: scoop 2,176 ends up in the frame. README.md says that the pass's buttons pan to their scoop.
- Seen: the pass says "Scoop 2,176, Following", but the frame shows another part of the cave. The ring is
  about 260 pixels beyond its right edge, and stays there after the walk ends. Changing your mind after
  4.8 seconds loses it too.
- A milder form needs no change of mind. Press "By family", "Zoom in" and "Later" in quick succession, and
  the scoop is out of the frame for about 2.5 seconds.
- In a page test, with `set_frame_rate(10)` and `wait(2s)`, `#followed` ends outside `.zoomable-frame`.

**2. On a phone, a fresh scoop's wide ring hides the number on a sign.**
- Input: at 390 by 800, press "By drought" and "Onward", choose Carol in the passenger list, and drag to 1786.
- Right: The Long Thirst's sign can be read as "50 of 50 scoops". The fresh salt ticket says that the signs
  work as they did.
- Seen: the ring round scoop 109 covers the second 50 and half of "of", with everything at rest. In "Way out"
  in 1789, the ring round scoop 129 covers part of the word "scoops".

**3. In a window under 348 pixels wide, the "Seating plan" tab runs off the screen.**
- Input: open the card at 320 by 640, a size that the card's own tests use.
- Right: all five tabs can be read whole.
- Seen: the last reads "Seating". It ends 28 pixels past the edge, and the page doesn't scroll sideways.
  What's left of it can still be pressed. At 360 it fits.

### For the owner to decide

These look deliberate, so I haven't counted them as bugs.

- **Should a tap on a sparkle follow its fresh scoop?** Sparkles take no clicks, as README.md says. On a phone
  one is 13 pixels wide, and its cell is under 3. In 2001 I tapped 3 pixels left of the middle of each of the
  36, and 28 of those taps followed a scoop from an earlier year.
- **Should a fork be marked before it can be seen?** README.md names this gap. In 1950 Brenda's salt looks like
  the plain end of a tunnel, though her habit is "tried another wall", and the chart says that the cave forks there.
- **Should Escape turn the lights off from an empty search box?** It doesn't, though README.md excepts only menus.

### What I tried

All of it was in Chromium, on the built page, except the sweep of tags.

- 3,600 random steps at 390, 820 and 1440 wide, nearly half of them during walks. They mixed years, Play, tabs,
  zoom, pointing, clicks, the pass, the panels and the passenger list. After each, I compared the area, sparkles,
  fresh count, route, tags, ring, bright salt, heirs and signs with a model of my own. Its record was read
  from the page, and its lessons all fell within both lives.
- Real mouse, key and touch input: pinching, dragging a zoomed chart, dragging the slider away and back, Play
  to the end, Escape, and tooltips on rows that change.
- 88 widths from 320 to 2560, at two heights, for the switch, the slider, the droughts' names, the key and overflow.
- Room for the tags of every route with ten names or more, in each arrangement, at each lettering size from 27
  to 54. On a phone, the opening route's tags got off the sparkles in each year from 1995 on.
- Sorting the passenger list by seven columns, odd searches, and a device in dark mode.
