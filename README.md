# The Pen That Guesses Ahead

This is a drawing page for illustrators who tire of making the same small mark hundreds of times. Draw a few scales,
bricks or stitches, and the pen offers the next dozen in your own hand, as pale marks that follow the edge you're
working along. Start a second row, and it can fill the whole area. You choose which of its guesses become ink.

## Starting it

The page is made of HTML and SVG, and is written in Stet. Stet's pages are experimental, and this one has only been
tried in Chromium, with simulated hands. With Stet and Node 22.15 or later installed, run this in the project's folder:

    stet run --watch

Then open http://127.0.0.1:8080. There are three sheets to practice on and a blank one, and *Help* lists the keys.

## Building a wall

1. Choose the *Bricks* sheet, and press *Show me*. It draws three bricks along the foot of the cottage, as you could
   have done yourself. Four pale bricks appear ahead of them, and stop at the door.
2. Drag along the pale bricks, or press A. They become ink, and the tally shows 3 strokes by hand and 4 by the pen.
3. Draw two more bricks of that size just above the first three, one over each joint. Make each in one stroke.
4. Press *Fill the area*, or F. Fifty or so pale bricks cover the wall, and leave out the window and the door.
5. Press A to accept them all. One *Undo* makes just those bricks pale again.

If the guesses are wrong, keep drawing, even on top of them, or press Escape. *Smaller* and *Larger*, or [ and ],
resize them. *Download* gives you the ink as an SVG file.

## What is proved and what is only tested

The guesser can propose anything, and a small proved check decides what's shown: `offer.allowed` for a row, and
`fill.allowed` for a fill. `stet prove` proves the claims, and `stet test --scripts` runs the tests, some of them in
Chromium. [SPEC.md](SPEC.md) makes three promises, which come first here.

### Nothing is suggested until three similar marks have been drawn

It's proved that neither a row nor a fill has any guesses until each stroke of its pattern has been drawn by hand three
times. It's also proved that a row carries on the last strokes that were inked, that those repeat, and that each guessed
stroke takes its color, nib and time from one of them. Where a row has holes, copies stand in for the missing strokes,
and count as part of its latest repeat. That they're copies, and that the rest are the last strokes inked, is checked on
every call.

It's only tested that different marks are told apart at any zoom, that a pattern is found at all, that a guess keeps its
mark's shape, and that a mark of several strokes, such as a cross, has been made three times as a whole.

### Guesses never become ink without being accepted, and they stop at an existing outline

These are proved of accepting, for a row or a fill, at any size:

- There are just two ways to accept. *Accept all* inks just the guesses on offer, and A is its only shortcut. Lifting
  the pen inks just those that its gesture chose.
- Accepting moves just the chosen guesses to the ink, and leaves the others in order.
- Drawing adds just the stroke that was drawn. Erasing takes out just the strokes that it's given, apart from printed
  ones. Suggesting, filling, resizing and dismissing leave the ink and the undo history alone.
- The only other ways that the pen's strokes reach the ink are undo, redo and reading what was saved.

Telling a sweep from a stroke is only tested, and a stroke that's taken for a sweep does accept guesses. It's also only
tested which guesses and strokes a gesture passed over, that each button and event runs the right command, and that only
ink is saved and downloaded.

These are proved of [outlines](#outlines):

- Every stroke of the ink is an outline, except one of yours or the pen's that's like the row's own marks, is at most
  half as large again, and is in a row. Finding its row is only tested.
- A row is cut just before the first guess that would touch an outline or step over one. A step is a straight line from
  the middle of one mark to the middle of the next, and on through the middles of that one's strokes. Finding those
  middles is only tested.
- A row may cross its seam, which is the stretch of outline that it runs along, but only if its latest repeat touches
  that. It's only tested that a seam ends at the next corner.
- No guess of a fill touches an outline, even a seam. A path leads to each from your last mark, without touching an
  outline or leaving the sheet. Finding the middle of that mark, where the path starts, is only tested.
- No guess touches a stroke that's unlike your marks, unless it's the one that a row follows. This doesn't depend on
  finding rows.

Those are proved of the guesses as they're first offered. At other sizes, it's proved that no guess touches an outline
that was there when it was first offered, apart from a row's seam. It's only tested that a resized row never steps over
an outline, that a resized fill stays in its area, and that a guess is kept wherever it has room.

### One undo removes exactly the batch that was last accepted

It's proved that an undo after accepting puts the sheet back exactly as it was, with those guesses pale again, even if
you've dismissed the rest. If you've drawn, erased or accepted once since, the first undo takes that back, and the
second the batch. It's also proved that undo and redo cancel each other exactly. Going back more than two steps is only
tested, as far as the 200 that are kept.

### What else is proved

- **A fill shows at most 500 guesses, and never offers an exact copy of a stroke that's inked in that place.** At any
  size, each guess passes a check for retracing the ink to within 15 units, and as first offered, for retracing another
  guess. That check itself is only tested, and so is keeping further off than that, or off a mark of another size.
- **A press of *Smaller* or *Larger* moves the percentage by 10 or changes nothing.** It stays from 50% to 150%.
  Accepting keeps it, and drawing, erasing, dismissing and a new offer each put it back to 100%. It's only tested that a
  press takes effect when it should.
- **Each resized guess is made from one of the first guesses, with the same color and nib.** One that you've accepted
  isn't offered again. If you've accepted none, going back to 100% brings the very guesses that were first offered.
- **Resizing never turns a line into a dot, or a dot into a line.** Each stroke is also packed for saving as the one
  that it is, and unpacked as the one that was saved. Telling which it is as you draw is only tested.
- **While *Fingers draw* is off, nothing that the page takes for a touch draws or erases,** even if it began earlier.
  It's only tested that a touch is told from a stylus, that a stylus turns the switch off, and that a touch can't end
  another pointer's stroke or move the sheet.
- **The tally's counts and time are those of the strokes on the sheet.** All that you accept is counted as the pen's and
  none as yours, and the percentage is the pen's share, rounded down.

### What the proofs leave out

Where the guesses go, and all that the page shows, are only tested. So are which strokes are alike and which make up one
mark, and the proofs take those answers on trust. They don't rule out a panic, or a call that never finishes. A fill
that showed nothing would keep every proved rule, so "The area is full" isn't proved.

Anything in the finer rules below that isn't called proved above is at most tested. The rules on holes, spacing,
patterns and sweeps are tried on generated rows, fills and screens. A fill's area is compared with a slow model that
slides a coin about, and the sheet is tried in seven windows. Stet's page tests have no stylus, so test/stylus.mjs sends
Chromium the events of one.

test/crowded.mjs times a fill in Chromium on 21 sheets of 2,500 strokes, and allows a second, or more if the machine is
slow. slow/resizing.mjs allows a resize as long, and is run by hand, as its first lines say.

## The finer rules

Distances are in the sheet's own units, unless they're said to be pixels. The sheet is 12,000 by 8,000, so a pixel is
about 12 units when a laptop shows all of it.

### Marks and patterns

- **A stroke is a line** if it's ten pixels or more across as you draw it, at any zoom, or over 50 units across. A line
  is painted thin, and is compared by its shape. Anything smaller is a dot. Each stays what it is when it's guessed,
  resized, saved or downloaded.
- **Strokes that join up are one mark,** if you draw them one after another, in any order. They're offered, resized,
  left out and accepted together. Where neighbors touch or nearly do, marks are counted from the start of their row.
- **Beginning a mark doesn't change which strokes make up the marks.** A row's first guess is then the rest of that
  mark, which keeps its size, and the others are whole. A fill leaves the mark for you to finish.
- **A pattern can have up to six strokes,** which may differ in shape, size, angle or color. Draw the whole pattern
  three times. Beside a row of the same marks, twice is usually enough.

### Rows

- **A row follows an outline or an earlier row that you're beside,** and carries on any plain change of spacing, size or
  angle. An outline that resembles the marks is only followed if the latest repeat touches it.
- **A row goes on as far as an outline.** It ends sooner at the edge of the sheet, at the end of what it follows, after
  one lap of a loop, and where a guess would land on a mark, unless they're straight lines that cross.
- **A stroke at the end of a run of four or more is left out** if it fits far worse than the others fit each other. So a
  line that you drew just before your marks doesn't set their spacing.
- **Erasing or skipping marks of an even row never puts its guesses out of step.** They carry on from the row's end, and
  only a fill offers the hole again. Gaps that come three times are a pattern, and gaps that only grow or shrink evenly,
  such as one, two and three steps, are a change of spacing.
- **A row that starts in step with the one beside it stays in step,** so that staggered rows stay staggered. But if that
  would put any gap more than a quarter off yours, or a fifth beside a row that bends, your spacing wins for the whole
  row. It follows the same course just as far, and the page doesn't say *In step*. Your gap is the average over the last
  six repeats or fewer, between their middles.
- **The guesses only close up or open out further than that beside a row that's straight and plainly uneven,** since the
  pen can't tell a row that you closed up on a bend from one that the bend closed up. A row is straight if no mark is
  off the line between its ends by more than a twentieth of its length. It's plainly uneven if the gaps that you drew,
  taken up to three at a time, differ by over a tenth and by more than a hand's slips. Where the pen drew them, they
  have to differ by over two thirds.

### Outlines

Two strokes touch if their center lines meet, however thick they are. An earlier row is no outline to a new one of the
same marks, so scales can overlap and hatching can cross. Besides the marks that the pen is carrying on, a stroke is in
a row if it's any of these:

- It's a guess that you accepted.
- It's one of three or more alike, inked one after another along a line or a gentle curve. They can be accepted guesses,
  or part of a pattern that has no more strokes than the new row's.
- It's one of three that match closely and are evenly spaced in a straight line, in any order or color. One gap may be
  double, where a mark was erased, so long as the stroke still has a neighbor. Guesses that were accepted after the
  stroke don't count here, and only the 60 nearest of its size are tried.
- It's one of the two that started a row beside another, even if you accepted no guess.

The last two kinds can be at most two and a half times as far apart as the new row's marks. A mark that's far out of
step, or that erasing has left on its own, is in no row, and so is an outline.

A straight stroke with a corner at each end is the side of a figure, if the strokes that it meets were inked within
three of it. It stops any row of single strokes. Straight strokes that carry each other on, end to end and one after
another, are pieces of one line, and stop any row. Both rules apply to accepted guesses too.

### Sweeping and tapping

- **A sweep accepts the guesses that it passes over.** A stroke along them, within 35° of their row, is a sweep if it's
  straight or goes more than 70 pixels. To draw a stroke like that, press Escape first. A line across a fill's rows is
  drawing.
- **A sweep along one row of a fill inks nothing from another.** Where several rows are in reach, it takes the one whose
  line of middles is nearest. That line goes on through gaps and past the row's ends, and a row that's already inked
  counts too. A row whose marks are high and low in turn has one line between them, so if such rows interlock, sweep
  along that line.
- **A sweep that turns and goes along a second row takes both,** but not any that it crossed on the way. It has to go 14
  pixels along the second, or 42 if it never comes within a quarter of the way from that row's line to the next. Less
  than that is taken for a hand that strayed.
- **A tap accepts one guess.** But while the next of a row's several guesses is a dot, a tap draws a dot. In a fill it
  accepts even a dot.

### Filling an area

A fill is ready when the last marks that you drew by hand start a row beside another of the same marks, whatever became
of their guesses, and even after a reload. Until then, asking changes nothing, and the page says what to draw. Escape,
drawing and erasing each dismiss a fill.

- **The area** is the paper that can be reached from the middle of your last mark without crossing an outline or leaving
  the sheet. An outline is any stroke that would stop your row, including an accepted guess or a mark that you've only
  begun. An opening under 120 wide counts as closed, even at the edge of the sheet.
- **The course** is that of the nearest outline that both rows keep beside, from corner to corner. Otherwise it's the
  rows' own, which may be straight, go round a circle or wave. Past its ends it goes straight on.
- **The rows** are as far apart as yours, and keep your spacing to within a quarter. Each straight row is staggered from
  the last as your second was from your first. Both are measured between the middles of whole marks, however many
  strokes those take, or of marks that huddle, such as the blades of a tuft.
- **The pattern** is the whole of one that your second row has twice or more and the row beside has three times, however
  alike its strokes are. A row that's really of one mark, as in hatching, fills with that mark.
- **The marks** copy the last three repeats of your second row, in its colors. If they were growing, spinning or closing
  up, they stay as you last drew them by hand.
- **A guess is left out** if it would touch an outline or land on a mark, and its neighbors keep their places. Hatching
  still crosses hatching.
- **The guesses nearest to your last mark come first,** if more would fit than can show. Ask again for just what's
  still missing.

### Resizing

- **Each guess shrinks or grows about its own middle,** and keeps its place and angle. The toolbar shows the size as a
  percentage of what was first offered, and it lasts through a row's later dozens or the rest of a fill. A press past
  either end does nothing, and nor does one with nothing to resize.
- **Resizing offers no new places.** A row ends before the first guess that would touch an outline at this size, or
  leave the sheet. A fill leaves out each that would, or that would double a mark. They come back at a size that has
  room for them. Larger guesses may overlap each other and your rows, and those that you've accepted from the same offer
  are no outline to the rest.
- **Undoing an accept brings the guesses back at the size that they had** just before it, or just before you redid it.

### The page

- **Escape, undo and redo cancel a stroke that's under way.** A, F, [ and ] do nothing until the pen has lifted.
- **Once a stylus has touched a sheet, your hand can rest on any sheet,** since a touch there does nothing with the pen
  or the eraser. Touches still work the buttons, *Move the sheet* and the border round the sheet, which pans and zooms.
  A switch appears, *Fingers draw*, which lets them draw again until you turn it off.
- **A mouse always works,** and brings no switch. While fingers can draw, a stylus or a mouse takes over from a touch
  that's down.
- **In any window, the sheet covers its frame or is in the middle of it,** across and down. *Zoom in* keeps the middle
  of the view, and *Move the sheet* stops at the sheet's edges.
- **The time saved** is how long the pen was down for the strokes that were copied. The marks of *Show me* count as
  drawn by hand.
- **Each sheet's ink is kept in the browser.** Guesses and undo history don't outlast a reload, and once another tab has
  changed the same sheet, the earlier steps can't be undone.

## Limits

### In reading your marks

- A scale and a vee are similar marks. So scale, vee, scale brings guesses, which seldom alternate until there are six.
- A line that's under ten pixels and under 80 units across also counts as like a dot, since it may be a tap that
  slipped. Ink that an earlier version saved has no record of the zoom, so there any stroke up to 50 across is a dot.
- Strokes that don't join are separate marks. So a fill may leave part of a tuft beside an outline or another mark, and
  the eyes of a face that's made smaller may end up outside it.
- Like strokes that don't join are only a pattern if it's plainer than your hand's slips. Otherwise they're filled as
  hatching. A row needs three tufts, even beside a row of them. Two may bring single blades, and if you accept those, a
  fill may put blades across them.
- All the marks of one row need their strokes in the same order, though the next row's may differ.
- Marks that touch or nearly do can be miscounted if their row starts with part of one, unless counting from there makes
  them far wider, as it does crosses.
- In the middle of a second row's third mark, there may be no guesses and no fill until you've finished it, or the
  guesses may be stray single strokes.
- Holes are told from the ink alone, and with several there may be no guesses. A hole is a gap of a whole number of
  steps, so two marks among the row's last 60 strokes still have to be one step apart. In a short row of close marks,
  such as hatching, a hole has to be plainer than your hand's slips, and three marks that were up to 120 apart can't
  show one.

### In a row

- A row ends after 160 repeats or 200 guesses, even in open paper, until you draw one more mark.
- Beside a row, a begun brick's guesses can be about 40 off.
- A row that you drew by hand is only followed while it turns by less than about 18° from one repeat to the next.
- Beside a row that closes on itself, the guesses may go straight on, and a new row that starts just where it closed may
  be misread as part of a longer pattern.
- A row's own first mark may stop it, if the marks overlap and it's over half as large again as the last.
- Hatching that touches both sides of a band brings no guesses. Nor do marks on each side of a stem in turn, if they
  don't touch it.

### At outlines

A guess may come up to an outline's middle, so bold ink can overlap by a few pixels. An outline that's like the marks
can also be mistaken for one, and crossed, in these cases:

- It's one of three or more in line. So a fence or a grid doesn't stop hatching, since it looks just like hatching
  that's to be crossed.
- It's about where the next mark of a row would go, and either matches them closely or was drawn just before or after
  them. If it came just before, it can also shift the spacing. The shakier the marks, the further off it can be.
- It was drawn just before only two marks. The pen takes those for three, and may guess from them. A third mark usually
  puts that right.
- It's one of two that were drawn in step beside a row.
- It's an accepted guess, and isn't a straight side of a figure or a piece of a line.
- It's a side of one of several figures in line, and the new row's pattern takes several strokes.

### In a fill

- The two rows have to be at most twice a mark's size and 400 more apart, with one of your last six repeats abreast of
  the first row.
- A fill can be uneven where its rows meet, down the middle of a loop or inside a sharp bend. It may leave a strip bare
  there, or let long marks overlap.
- On a crowded sheet and a busy machine, a fill has taken as long as 4 seconds.

### After resizing

- The pen reads resized guesses as they were inked, once you've accepted them. So if you carry their row on by hand at
  another size, its next guesses mix the two sizes, or there are none.
- An accepted guess that's over half as large again as your latest mark is an outline to later offers, as it can be from
  about 130%. So after a batch at 150%, a fill can say "The area is full" with half of it bare.
- A fill may put a whole mark over what's left of a resized one, if you've erased some of its strokes.
- A dot looks the same at every size.

### In using the page

- A tap that trembles, or the second click of a double click, draws a dot and dismisses the guesses. F then brings no
  fill back, though an undo does.
- Where marks overlap and the guesses are at 50%, drawing the next mark can be taken for a sweep. On a phone, a short
  sweep over two guesses can be inked as a line.
- A stroke that leaves the sheet draws along its edge until it comes back.
- A touch on a button such as *Smaller* throws away a stylus's stroke that's under way.
- A reload forgets the stylus, so a palm can draw until its first stroke.
- The keyboard can accept all, fill, resize, undo or clear, but it can't draw, accept one guess or erase one stroke. The
  keys [ and ] do nothing where they're typed with Alt or Option.
- Work can be lost. *Clear* can't be undone after a reload, a browser that's killed can lose a minute, and one whose
  storage is full shows a notice but lets the tab close.

## The code

It's all in site/src.

| Files | Their job |
|-|-|
| geometry, offer, fill, drawing, tally | The rules, with their claims |
| resizing | An offer as it was first made, whether a row or a fill, and its guesses at another size |
| crossing, undoing | Proofs of when segments meet, and of undo and redo |
| curves, shape, stroke, likeness | Strokes, and when two are alike |
| run | The last few repeats of a pattern, with their claims |
| patterns, pairs | Finding a run of three repeats or more, or of just two |
| hand | How steady a hand is, and so whether strokes keep to one row |
| joining, begun | Which strokes make one mark, and how much of the last has been drawn |
| holes | Finding the marks that an even row has lost |
| guesser, trend, track, edges, rows, forecast, reading | Carrying a run on |
| spacing | Whether guesses keep the artist's spacing |
| filler, swatch, matching, course, layout, stencil | Finding two rows, and laying out a fill from them |
| area, barriers | The paper that a fill can reach |
| membership | Whether a stroke is in a row |
| gesture, sweep, lanes | Telling a sweep from a stroke, and which rows of a fill it goes along |
| desk, pointer, commands, demo, saved | The page's state, and what each press does to it |
| app, header, toolbar, paper, prompt, notes, paths, export | What's drawn |
| subjects, lessons, art/ | The practice sheets |

A subject's tests are in the .tests file of the same name, including those that open the page. Dots and lines are told
apart in shape.tests, and painted in paths.tests. These five files have just the helpers that tests share:

| File | Its job |
|-|-|
| doodles.tests | Marks of one stroke, and outlines |
| figures.tests | Marks of several strokes |
| answers.tests | Asking for a row's guesses, and comparing them with what was meant |
| walls.tests | Two rows to fill from, and asking for the fill |
| artist.tests | Drawing on the page with a mouse or a finger, and reading it back |

The page uses Stet's look, icons, tabs, dialog, toasts, tooltips, shortcuts, extra/undo and extra/zoomable. It leaves
out widgets/menus, since every ink and nib fits in the toolbar, one press away.
