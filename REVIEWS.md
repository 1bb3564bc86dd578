# Reviews

Bugs 1 and 3 of the first review have since been fixed, and so have bugs 1, 2 and 3 of the second.

## 2027-01-08, after resizing was added (1dc2787)

I drove the built page in Chromium, with a mouse, a finger and a stylus. These all behaved: the ticket's seven
cases, *Show me* on each sheet from 50% to 150%, sweeps at both sizes, keys during a stroke and behind Help, undo
and redo round a resize, *Clear*, a reload, a second tab and full storage. In an uncommitted test I also accepted
parts of rows and fills, of 14 kinds of mark at five sizes, and asked for a fill again. Only tufts were overlapped
(see the last question). I saw no proved rule fail.

Each case starts on an empty Blank sheet, in a window of 1280 by 800.

### Bugs

**1. Resizing in the middle of a mark garbles the whole row, if the marks are close together.**

- **Input:** Draw three crosses 300 by 300, at y = 2000 and x = 1000, 1330 and 1660, each as `\` and then `/`.
  Draw the `\` of a fourth at x = 1990. Press [ five times.
- **Right:** The fourth's `/` stays 300 across at x = 1990, and crosses 150 across follow, every 330 from x = 2320.
  The ticket and README.md say that a mark of several strokes is resized as a whole, and that the rest of a begun
  one keeps its size. That's what happens with crosses 350 apart.
- **Seen:** No cross is left. The guesses are a zigzag of strokes 150 across, at x = 2073, 2238, 2403, 2568 and so
  on, and the fourth cross can't be finished. It's the same with crosses that touch, 300 apart.
- **Bricks too:** Draw case 5's bricks 540 apart, so with gaps of 40, and then one, two or three strokes of a fourth.
  At 50% the guesses are steps or open brackets, and not bricks.
- **It shows at 100% as well:** A tap at (1990, 2000) inks the fourth cross's `/` and also half of the fifth, and A
  leaves half a cross at x = 5950. README.md says that a mark is accepted whole, and that the first guess is the
  rest of the one that's begun.

**2. After a fill is accepted at 150%, the page says "The area is full" with half of it bare.**

- **Input:** Draw rings 220 across, at y = 1000 and x = 1000, 1300 and 1600. Press Escape, and draw two more at
  y = 1260 and x = 1150 and 1450. Press F, ] five times, and A. The page says "There are more to come. Fill the area
  again." Press F.
- **Right:** The next 500 guesses, as at 50%, 130% and 140%. README.md says to ask again for what's still missing,
  and the page has just said so too.
- **Seen:** No guesses, and "The area is full." Everything right of about x = 7200 is empty, and the fill can't be
  finished. README.md's limit, that a large accepted guess is an outline, gives no warning of this.

**3. *Smaller* turns short strokes into blobs, which can be larger than they were at 100%.**

- **Input:** With the bold nib, draw three upright dashes 90 long, at y = 2000 and x = 1000, 1300 and 1600. Press [
  five times.
- **Right:** Dashes half as long, and no thicker. The ticket says that each guess shrinks and keeps its nib.
- **Seen:** They shrink as far as 60%. At 50% each is a round blob, painted about 107 wide and 126 tall, where the
  dash at 100% is 49 by 113. A inks those blobs.
- **Other marks too:** With the medium nib, rings 90 across become solid dots of nearly their first size. Bold
  bricks of four strokes, 300 by 90, become dumbbells.

### For the owner to decide

README.md names or allows for each of these, but they could hurt. I haven't repeated the limits that the owner has
already answered, such as fences and *Clear*.

- **Should drawing on over smaller guesses ever accept them?** Draw three lines that go 400 right and 200 up, 200
  apart, and then a fourth. Down to 60% it's drawn. At 50% it's taken for a sweep, so it's lost and two guesses are
  inked. So is the fourth of a row of scales that are 1000 wide and 700 apart.
- **Should drawing on after a resized batch bring guesses of one size?** Draw the ticket's rings, press [ three
  times and A, and draw a ring 300 across at (8500, 2000). The page says 100%, and the guesses are 210, 210 and
  300 across, over and over.
- **Should a touch on *Smaller* throw away a stylus's stroke?** One that's under way is lost, though the key [ would
  have done nothing. The buttons are beside the sheet, where a hand may rest.
- **Should the parts of a mark that don't join be resized together?** Draw three faces 600 across, with eyes 70
  across that are 200 from the middle. At 50% the eyes stay where they were, outside the face.
- **Should dots be resized?** The guesses from three taps look the same at 150% as at 100%, though the percentage
  changes.
- **Should two tufts beside a row of them bring any guesses?** They bring twelve single blades that spin. If those
  are accepted, a fill puts blades across some of them.

## 2027-01-08, a second look, away from resizing (e949355)

I drove the built page in Chromium, and looked at erasing, zooming, other windows and keyboards, long rows, and marks
that are tiny or scribbled. These behaved: sweeps round a circle, refilling an erased patch, a second row beside one
with a hole, *Download*, and two tabs while storage is full. I also made about 9,000 random strokes and presses on 228
sheets. None panicked, each *Accept all* inked just what was pale, its undo was exact, and a reload kept the ink. The
slowest was a fill of 2,000 strokes, which took 4 seconds on a busy machine. I saw no proved rule fail.

Each case starts on an empty Blank sheet, in a window of 1280 by 800, unless it says otherwise. "The rings" are the
ticket's: 300 across, at y = 2000 and x = 1000, 1500 and 2000.

### Bugs

**1. Erasing or skipping one mark of an even row makes the rest of its guesses uneven.**

- **Input:** Draw the rings, and press A. Seven more are pale, every 500 from x = 8500. Erase the ring at x = 5500.
- **Right:** Those same seven, or none. Every ring on the sheet is still on the same steps of 500, and nothing
  alternates. README.md says that the guesses carry on a plain change of spacing, and there's been none.
- **Seen:** The pen reads "2 marks in turn", and offers rings at x = 8350, 9350, 9700, 10200, 10800, 11300 and 11650.
  So the gaps run from 350 to 1000. Erasing any other ring from x = 2500 to 7500 also puts them out of step.
- **Bricks too:** Draw one-stroke bricks 500 by 200, at x = 1000, 1600 and 2200. Sweep as far as x = 7000, and erase
  the one at 5800. The guesses start at 7750 and not 7600, and are 600 and 750 apart in turn.
- **Without the eraser:** Draw the rings. Sweep from x = 2500 to 4500 and from 5500 to 7000, and draw a ring at 7500.
  The guesses are at x = 7850, 8850, 9200, 9700 and so on.

**2. In a wide window, zooming and moving can put the whole sheet out of sight.**

- **Input:** In a window of 1366 by 650 or 1920 by 950, open Scales. Press *Zoom in* three times, pick *Move the
  sheet*, and drag across it to the left three times.
- **Right:** The sheet stops when its right edge meets the frame's, as it does at 1280 by 800. The guide to
  extra/zoomable says that the picture can't be lost, and that it covers the frame or is in the middle of it.
- **Seen:** The frame is empty, with the sheet's right edge about 500 pixels or more beyond its left side. No ink is
  lost, and dragging back finds it. Before any zooming, the sheet is at the left of the frame and not in the middle.
- **A phone on its side** (844 by 390) needs no drag. Three presses of *Zoom in* leave only a strip of the sheet's
  right edge, about 110 pixels wide, and the rest of the frame is bare.

**3. Zoomed in, three different marks bring guesses, and are painted as blobs.**

- **Input:** Press *Zoom in* three times, and pick the fine nib. At y = 4000, draw a ring 48 across at x = 5400, an
  upright dash 48 long at 5500, and a vee 40 by 30 at 5600. Each is about 20 pixels on the screen.
- **Right:** No guesses, since SPEC.md says that nothing is suggested until three similar marks have been drawn. The
  same marks a fifth larger bring none, and are painted as thin lines.
- **Seen:** Twelve guesses. The three strokes are painted so thick that the ring is nearly solid, and larger than a
  ring that's drawn 58 across. The painting is like the last review's third bug, but here it's the artist's own ink.

**4. A long row ends in open paper.**

- **Input:** Draw three upright lines 400 long, at y = 1200 and x = 500, 550 and 600. Press A until nothing is pale.
- **Right:** Hatching up to the edge of the sheet. README.md lists where a row ends, and gives no limit on its length.
- **Seen:** It ends at x = 8450, after 160 lines, and the page says to start another row. One more line by hand sets
  it going again. Stitches 100 apart, just inside a circle 7000 across, end after 200 guesses and leave a gap.

### For the owner to decide

- **Should a tap that trembles still accept a guess?** Put a stylus on a pale ring, and let it move half a pixel to
  and fro ten times. That inks a dot and dismisses the guesses. The second click of a double click does so too. After
  that, F no longer brings a fill back, though an undo does.
- **Should hatching that touches both sides of a band bring guesses?** Draw level lines at y = 2000 and 2600, and three
  uprights 300 apart that overshoot both by 40. There are none, and the page says "The row has reached an outline."
  It's the same for rings on each side of a stem in turn, if they don't touch it. README.md's rules allow both.
- **Should [ and ] work where they're typed with Option?** A [ that comes with Alt held, as a German Mac sends it, does
  nothing. I only simulated that key. The buttons work.
- **Should a stroke that leaves the sheet draw along its edge?** Go from (2000, 1000) up off the sheet, and come back
  at (8000, 1000). The two parts are joined by a line along the top.
- **Should a short sweep accept on a phone?** At 390 wide, press *Show me* and accept two dozen. A drag from the middle
  of the last leaf to that of the last berry is inked as a line, though the page says to drag along them. At 1280 it
  accepts both.
