# Reviews

## 2027-01-08, after resizing was added (1dc2787)

I drove the built page in Chromium, with a mouse, a finger and a stylus. These all behaved: the ticket's seven
cases, *Show me* on each sheet from 50% to 150%, sweeps at both sizes, keys during a stroke and behind Help, undo
and redo round a resize, *Clear*, a reload, a second tab and full storage. In an uncommitted test I also accepted
parts of rows and fills, of 14 kinds of mark at five sizes, and asked for a fill again. Only tufts were overlapped
(see the last question). I saw no proved rule fail.

Each case starts on an empty Blank sheet, in a window of 1280 by 800.

### Bugs

**1. Resizing in the middle of a mark garbles the whole row, if the marks are close together.**

- **Input:** Draw three crosses 300 by 300, at y = 2000 and x = 1000, 1330 and 1660, each as `\` and then `/`.
  Draw the `\` of a fourth at x = 1990. Press [ five times.
- **Right:** The fourth's `/` stays 300 across at x = 1990, and crosses 150 across follow, every 330 from x = 2320.
  The ticket and README.md say that a mark of several strokes is resized as a whole, and that the rest of a begun
  one keeps its size. That's what happens with crosses 350 apart.
- **Seen:** No cross is left. The guesses are a zigzag of strokes 150 across, at x = 2073, 2238, 2403, 2568 and so
  on, and the fourth cross can't be finished. It's the same with crosses that touch, 300 apart.
- **Bricks too:** Draw case 5's bricks 540 apart, so with gaps of 40, and then one, two or three strokes of a fourth.
  At 50% the guesses are steps or open brackets, and not bricks.
- **It shows at 100% as well:** A tap at (1990, 2000) inks the fourth cross's `/` and also half of the fifth, and A
  leaves half a cross at x = 5950. README.md says that a mark is accepted whole, and that the first guess is the
  rest of the one that's begun.

**2. After a fill is accepted at 150%, the page says "The area is full" with half of it bare.**

- **Input:** Draw rings 220 across, at y = 1000 and x = 1000, 1300 and 1600. Press Escape, and draw two more at
  y = 1260 and x = 1150 and 1450. Press F, ] five times, and A. The page says "There are more to come. Fill the area
  again." Press F.
- **Right:** The next 500 guesses, as at 50%, 130% and 140%. README.md says to ask again for what's still missing,
  and the page has just said so too.
- **Seen:** No guesses, and "The area is full." Everything right of about x = 7200 is empty, and the fill can't be
  finished. README.md's limit, that a large accepted guess is an outline, gives no warning of this.

**3. *Smaller* turns short strokes into blobs, which can be larger than they were at 100%.**

- **Input:** With the bold nib, draw three upright dashes 90 long, at y = 2000 and x = 1000, 1300 and 1600. Press [
  five times.
- **Right:** Dashes half as long, and no thicker. The ticket says that each guess shrinks and keeps its nib.
- **Seen:** They shrink as far as 60%. At 50% each is a round blob, painted about 107 wide and 126 tall, where the
  dash at 100% is 49 by 113. A inks those blobs.
- **Other marks too:** With the medium nib, rings 90 across become solid dots of nearly their first size. Bold
  bricks of four strokes, 300 by 90, become dumbbells.

### For the owner to decide

README.md names or allows for each of these, but they could hurt. I haven't repeated the limits that the owner has
already answered, such as fences and *Clear*.

- **Should drawing on over smaller guesses ever accept them?** Draw three lines that go 400 right and 200 up, 200
  apart, and then a fourth. Down to 60% it's drawn. At 50% it's taken for a sweep, so it's lost and two guesses are
  inked. So is the fourth of a row of scales that are 1000 wide and 700 apart.
- **Should drawing on after a resized batch bring guesses of one size?** Draw the ticket's rings, press [ three
  times and A, and draw a ring 300 across at (8500, 2000). The page says 100%, and the guesses are 210, 210 and
  300 across, over and over.
- **Should a touch on *Smaller* throw away a stylus's stroke?** One that's under way is lost, though the key [ would
  have done nothing. The buttons are beside the sheet, where a hand may rest.
- **Should the parts of a mark that don't join be resized together?** Draw three faces 600 across, with eyes 70
  across that are 200 from the middle. At 50% the eyes stay where they were, outside the face.
- **Should dots be resized?** The guesses from three taps look the same at 150% as at 100%, though the percentage
  changes.
- **Should two tufts beside a row of them bring any guesses?** They bring twelve single blades that spin. If those
  are accepted, a fill puts blades across some of them.
