# Reviews

Bugs 1 to 5 below have since been fixed, and Space no longer turns the mouse off. The owner has
settled the other questions as they were, and README.md records that.

## 2027-01-09, at acd557d

Points are in meters, across and then down from the surface. Times are the sea's. Each finding was
seen on the built page in Chromium, in a window of 1200 by 850 unless it says otherwise.

### Bugs

**1. A walrus in a narrow gap between two pieces is stuck there, and never climbs or speaks.**

- Input: in Open water, draw (-6.5, -0.3), (-0.5, -0.3), (-0.5, 2.7), (-6.5, 2.7), and then
  (0.5, -0.3), (6.5, -0.3), (6.5, 2.7), (0.5, 2.7). Drop a bull from (0, -2), into the gap.
- Right: he climbs onto one of them. Each top is level, empty, 6 m wide and 0.32 m high, and a bull
  who's called from the side is aboard within 20 seconds.
- Seen: two minutes later he's still treading water at x = 0, saying nothing. Running the rules
  alone, gaps of up to 1.3 m trap a bull, 0.8 m a cow and 0.3 m a calf, so a cut often leaves one.
- It takes only the buttons. On a first visit, wait 20 seconds, call a bull, wait 20 more, and press
  Split twice, 3 seconds apart. Over two minutes later a cow is still in the water at x = -4.8,
  between two low, level ledges that both have room for her.
- It also breaks README.md's rule that a walrus who's crowded out says "No room!". Draw two blocks
  2.6 m wide and 1.8 m tall, from (-2.9, -0.2) and (0.3, -0.2), and drop a calf on the middle of
  each. A bull dropped from (0, -2) was silent for over a minute, while one who was called said it.

**2. A walrus never climbs ice whose ends are well outside the window, and doesn't say why.**

- Input: on a phone held sideways (844 by 390), in Open water, draw (-9, -0.3), (9, -0.3), (9, 2.7),
  (-9, 2.7). Turn the phone upright (390 by 844), and call a bull.
- Right: he climbs, since the top is level, empty, 18 m wide and 0.32 m high. None of the rules for
  a ledge is about the window.
- Seen: two minutes later he's still in the water at x = -5.7, saying nothing. Once the phone is
  turned back, he climbs.

**3. On a touch phone narrower than 390 pixels, "?" runs off the screen.**

- Input: open the page with a touch screen 360 or 320 pixels wide.
- Right: every button can be seen and pressed. The tickets only name 390, but 360 is a common
  phone, and the project's own test expects the controls to fit it, though only with a mouse.
- Seen: "?" lies from 347 to 383 pixels across, and its row doesn't scroll. At 360 only a blank
  sliver of it shows. At 320 the help can't be opened at all, and most of Redo is cut off too.

### For the owner to decide

These look deliberate, but could hurt a visitor.

- **Switching the units in an old tab throws away a newer drawing.** Open two tabs. In the second,
  draw a block in Open water, and close it. Press U in the first. The next visit opens the first
  tab's sea, with "Here's your sea, as you left it.", and the block is gone for good. README.md
  counts Units as a use of its tab, which the owner hasn't yet settled.
- **One press of Space turns the mouse off.** Draw with the mouse, and press Space, as if to pause.
  That begins a keyboard stroke, and dragging on the sea then does nothing until it's ended. The
  keyboard's hint and crosshair appear, but so does "Drag a loop anywhere".
- **A walrus can blame ice that only another walrus has tipped.** Draw (-2, -0.36), (2, -0.36),
  (2, 3.14), (-2, 3.14), call a bull, and 30 seconds later call a calf. The bull climbs, tips it and
  slides off, over and over. For the minute that was watched, the calf never got on, and said "Too
  steep!" and "Too high!". Alone, it climbs. This follows from the settled rule that a ledge is
  judged as it lies.

### Tried, with nothing found

- On the page: 700 random draws, cuts, drops, keys and reloads, checking the ice's total, the sums
  in both units, Undo and Redo, looking back, and acting in the past. Also damaged storage, keys
  with the focus on the slider or a dimmed button, letting go over a button, a spiral, a loop drawn
  twice, and 19 sizes of window. Fourteen jagged pieces and 12 walruses ran at about 50 frames a
  second, and they and 14 blocks as wide as the window came back after a reload.
- On the rules alone: 20,000 scribbles on a grid, sliced through their corners and then kept; 300
  pile-ups of thin and thick ice; 600 random bergs with one walrus; and 250 crowds on one block.

## 2027-01-09, a second look, at 97cfd38

The code hasn't changed since the review above, so its bugs are still open, and these are numbered
on from them. Points, times and the window are as they are there.

### Bugs

**4. On a small phone, Physics hides its own figures, and may be impossible to turn off.**

- Input: open the page with a touch screen of 667 by 331, which is about a small phone held sideways
  with its browser's bar showing. Tap Physics, and then tap it again.
- Right: the weight and the lift can be read, every button still works, and the second tap puts the
  cards away. That's how it goes at 844 by 340.
- Seen: the cards cover the news, and block Dunk, Roll, Split, Melt, Units, Undo, Redo, "?" and
  Physics itself. Taps on Physics and Melt do nothing, and the cards stay until a reload or a change
  of size. The same happens at 568 by 320. At 667 by 375 and 640 by 360, Units is blocked.
- At all of those sizes, the Weight and Lift rows lie under the clock and the tools, and can't be
  read. They're under them at 720 by 560 too, and on an upright phone at 375 by 553.

**5. Pushing the ice just under a walrus takes the walrus, and a click drops it through the ice.**

- Input: in Open water, draw (-4, -0.3), (4, -0.3), (4, 2.7), (-4, 2.7). Drop a bull from (0, -2),
  and wait 15 seconds. With Push, click at (0, -0.1) without moving. That's on the ice, above the
  water and below the bull's belly.
- Right: the press takes hold of the ice, since that's what is under the pointer. Even if it were
  meant for the bull, a click that moves nothing should leave him aboard, as it does at (0, -0.2).
- Seen: the bull drops through the level block into the sea, and the figures go from "1 walrus
  aboard" to "0 walruses aboard". Dragging from there to (0, 3) pulls him under, and not the ice.
- It's easily met. In "The raft" with all six aboard, 44 spots on the ice above the water were
  clicked. Of those, 25 took a walrus, and 9 put one in the sea.

### For the owner to decide

- **A drawing with over 48 corners is reshaped, with no word of it.** Draw a comb from (-6, -2),
  with 12 square teeth that are 0.5 m wide, 3 m tall and 0.5 m apart, on a bar 1 m thick. Its 50
  corners become 26, so the teeth are lost to a zigzag. With 11 teeth it's kept as drawn. The limit
  is deliberate, but README.md only says that a wobble of under 12 cm is smoothed away.
- **A walrus never gives up on ice that tips her off just after she's aboard.** Draw (-9, -0.2),
  (-4.8, -0.2), (-4.8, 1.1), (-9, 1.1), and then (0, -0.3), (10, -0.3), (10, 2.7), (0, 2.7). Wait 15
  seconds, and call a cow. For five minutes she climbs the small piece and comes off it, about every
  8 seconds, and never tries the large one. With only that one in the sea, she's aboard within 15.

### Tried, with nothing found

- On the page: keys and scrolling while "?" is open, closing it three ways, capital letters, Ctrl
  and Alt with Melt's key, the slider with an empty record, a second finger during a stroke, a
  canceled touch, and leaving the page and coming Back after another tab has drawn. The fullest sea
  ran at 60 frames a second at 4×, and was acted on 60 seconds back and then undone.
- On the rules alone: 3,000 wobbly loops that overshoot or stop short; 700 tries at dropping or
  dragging one piece into another; 800 crowds on uneven bergs, for walruses who stay lying in each
  other, and half of them for silent swimmers; 500 drops from up to 12 m; 60 runs of Split, left to
  settle; and "The late arrival" at three widths, with the bull called at eight different times.
- The chart was compared with how 150 shapes float. Six weren't at one of its ways up after 90
  seconds. Three were followed up. One was still turning, one lay in a dip that the chart counts
  together with its neighbors, and one, left for longer, came to rest where the chart says.
