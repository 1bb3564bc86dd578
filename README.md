# The Pen That Guesses Ahead

Draw a few scales, bricks or stitches, and the pen offers the next dozen in your own hand. It's a web
page of HTML and SVG, written in Stet. Stet's pages are experimental, and this one has only been tried
in Chromium, with simulated hands.

    stet run --watch    # serves the page, and needs Node 22.15 or later
    stet prove          # proves the claims
    stet test --scripts # runs the tests, some of them in Chromium

## Using it

- **Draw a small mark three times in a row,** or press *Show me*. Pale guesses appear ahead. They follow
  an outline or an earlier row that you're beside, and carry on any plain change of spacing, size or angle.
- **Drag along the guesses** to accept them, tap one, or press A for all that show. If they're wrong,
  keep drawing, even on top of them. A stroke within 35° of their row is a sweep if it's straight or
  goes more than 70 pixels, so to draw one like that, press Escape first. While the next of several
  guesses is a dot, a tap draws a dot.
- **Patterns** can have up to six strokes, which may differ in shape, size, angle or color. Draw the
  whole pattern three times. Beside a row of the same marks, twice is usually enough.
- **Erasing or skipping a mark of an even row** is no change of spacing and no pattern. The guesses carry on in step
  from the row's end, and the hole isn't offered again, except by a fill. With several holes there may be no guesses.
  Gaps that come three times are a pattern, and there still have to be three marks by hand.
- **A stroke that's ten pixels or more across as you draw it is a line,** at any zoom, and so is any that's over 50
  across on the sheet of 12,000 by 8,000. A line is painted thin, and compared by its shape. Anything smaller is a dot.
  Each stays what it is when it's guessed, resized, saved or downloaded.
- **Strokes that join up are one mark,** if you draw them one after another, in any order. They're offered,
  left out and accepted together. In the middle of a mark, the first guess is the rest of it, and the others are
  whole. Where neighbors touch or nearly do, the marks are counted from the start of their row.
- **Start a second row beside the first,** and press *Fill the area* or F. Pale rows
  [cover the whole area](#filling-an-area), and you accept them in the same ways.
- **Press *Smaller* or *Larger*,** or [ or ], to [resize the guesses](#resizing-the-guesses) of a row or a fill.
- **Escape, undo and redo** cancel a stroke that's under way. A, F, [ and ] do nothing until the pen has lifted.
- **Once a stylus has touched a sheet,** a touch on any sheet does nothing with the pen or the eraser, so
  your hand can rest there. Touches still work the buttons, *Move the sheet* and the border round the
  sheet, which pans and zooms. A switch appears, *Fingers draw*, which lets them draw again until you turn
  it off. A reload starts afresh, so a palm can still draw before the first stylus stroke.
- **A mouse** always works, and brings no switch. While fingers can draw, a stylus or a mouse takes over
  from a touch that's down.
- **In any window, the sheet covers its frame or is in the middle of it,** across and down. *Zoom in* keeps the
  middle of the view, and *Move the sheet* stops at the sheet's edges.
- **The tally** counts the strokes on the sheet. The time saved is how long the pen was down for the
  strokes that were copied. The marks of *Show me* count as drawn by hand.

There are three sheets to practice on and a blank one. Their ink is kept in the browser, though
guesses and undo history don't outlast a reload. *Download* gives an SVG file.

## Filling an area

A fill is ready when the last marks that you drew by hand start a row beside another of the same marks,
whatever became of their guesses, and even after a reload. Until then, asking changes nothing, and the
page says what to draw.

- **The area** is the paper that can be reached from the middle of your last mark without crossing an
  outline or leaving the sheet. **An opening under 120 wide counts as closed,** including one at the edge of
  the sheet. That's about ten pixels, on a sheet of 12,000 by 8,000.
- **The course** is that of the nearest outline that both rows keep beside, from corner to corner.
  Otherwise it's the rows' own: straight, round a circle, or as they wave. Past its ends it goes straight on.
- **The rows** are as far apart as yours, and keep your spacing to within a quarter. Each straight row is
  staggered from the last as your second was from your first. Both are measured between the middles of
  whole marks, or of marks that huddle, such as the blades of a tuft.
- **The pattern** is the whole of one that your second row has twice or more and the row beside has three
  times, however alike its strokes are. A row that's really of one mark, as in hatching, fills with that mark.
- **The marks** copy the last three repeats of your second row, in its colors. If they were growing,
  spinning or closing up, they stay as you last drew them by hand.
- **A guess is left out** if it would touch an outline, even a seam, or land on a mark. Its neighbors keep
  their places. Hatching still crosses hatching. A mark that you've only begun is left for you to finish.
- **At most 500 guesses show,** those nearest your last mark. Ask again for what's still missing.
- **A sweep** has to run along one of the rows, so a line across them is drawing. A tap takes a guess even
  if it's a dot.
- **Where several rows are in reach, a sweep takes only the one whose line of middles is nearest.** That line goes on
  through gaps and past the row's ends, and a row that's already inked counts too. If the sweep turns and goes along
  another row, it takes both, but not any that it crossed on the way.
- **Escape, drawing and erasing** dismiss a fill. Asking is no step to undo.

## Resizing the guesses

Each press changes the size by a tenth of what was first offered, from 50% to 150%, and the toolbar shows the
percentage. A press past either end does nothing, and nor does one with nothing to resize.

- **Each guess shrinks or grows about its own middle,** and keeps its place, angle, color and nib. A mark of
  several strokes is resized as a whole. The rest of a mark that you've only begun keeps its size.
- **Resizing offers no new places, and outlines still stop the guesses.** A row ends before the first that would
  touch one at this size, or leave the sheet. A fill leaves out each that would, or that would double a mark.
  They come back at a size that has room for them. Larger guesses may overlap each other and your rows.
- **The size lasts for that offer,** through a row's later dozens or the rest of a fill. Drawing, erasing, Escape
  and a new fill each go back to 100%.
- **Resizing is no step to undo,** and doesn't lose a redo. Undoing an accept brings the guesses back at the size
  that they had just before it, or just before you redid it.

## Limits

- **A fence or a grid doesn't stop hatching,** since three like lines in a row look just like hatching
  that's to be crossed. [The other doubtful outlines](#what-counts-as-a-row) are listed below.
- **A guess may come up to an outline's middle,** so bold ink can overlap by a few pixels.
- **A scale and a vee are similar marks.** So scale, vee, scale brings guesses, which seldom alternate
  until there are six.
- **A line that's under ten pixels and under 80 across also counts as like a dot,** since it may be a tap that slipped.
- **Ink that an earlier version saved has no record of the zoom,** so there any stroke up to 50 across is a dot.
- **Holes are told from the ink alone.** A hole is a gap of a whole number of steps, so two marks among the row's last
  60 strokes still have to be one step apart. Gaps that only grow or shrink evenly, such as one, two and three steps,
  are a change of spacing. In a short row of close marks, such as hatching, a hole has to be plainer than your hand's
  slips, and three marks that were up to 120 apart can't show one.
- **A row's own first mark may stop it,** if the marks overlap and it's over half as large again as the last.
- **A fill needs its two rows close together,** at most twice a mark's size and 400 more apart, with one of
  your last six repeats abreast of the first row.
- **A sweep only takes a second row after 14 pixels along it,** or 42 if it never comes within a quarter of the way
  from that row's line to the next. Less than that is taken for a hand that strayed.
- **A row whose marks are high and low in turn has one line of middles,** between them. If the rows interlock, sweep
  along that line.
- **Strokes that don't join are separate marks,** such as the blades of a tuft. So a fill may leave part of a
  tuft beside an outline or another mark.
- **Marks that touch or nearly do can be miscounted if their row starts with part of one,** unless counting from there
  makes them far wider, as it does crosses.
- **In the middle of a second row's third mark,** there may be no guesses and no fill until you've finished it.
- **All the marks of one row need their strokes in the same order,** though the next row's may differ.
- **Like strokes that don't join are only a pattern if it's plainer than your hand's slips.** Otherwise they're
  filled as hatching. A row's own guesses need three tufts, even beside a row of them.
- **A fill can be uneven where its rows meet,** down the middle of a loop or inside a sharp bend. It may
  leave a strip bare there, or let long marks overlap.
- **The pen reads resized guesses as they were inked,** once you've accepted them. So if you carry their row on by
  hand at another size, its next guesses mix the two sizes, or there are none. One that's over half as large again
  as your latest mark is an outline to later offers, as it can be from about 130%.
- **A fill may put a whole mark over what's left of a resized one,** if you've erased some of its strokes.
- **A row ends after 160 repeats or 200 guesses,** even in open paper, until you draw one more mark.
- **After a batch at 150%, a fill can say "The area is full" with half of it bare.**
- **Beside a row, a begun brick's guesses can be about 40 off.**
- **Parts of a mark that don't join are resized separately,** so the eyes of a smaller face can end up outside it.
- **A dot looks the same at every size.**
- **Two tufts beside a row of them may bring single blades.** If you accept those, a fill may put blades across them.
- **At 50%, drawing the next of some overlapping marks can be taken for a sweep.**
- **A tap that trembles, or the second click of a double click, draws a dot,** which dismisses the guesses.
- **On a phone, a short sweep over two guesses may be inked as a line.**
- **Hatching that touches both sides of a band brings no guesses,** and nor do marks on each side of a stem in turn
  that don't touch it.
- **A touch on a button such as *Smaller* throws away a stylus's stroke** that's under way.
- **A stroke that leaves the sheet draws along its edge** until it comes back.
- **[ and ] do nothing with Alt or Option held,** though some keyboards need that to type them.
- **A fill on a crowded sheet has taken 4 seconds** on a busy machine.
- **The keyboard** can accept all, fill, resize, undo or clear. It can't draw, accept one guess or erase one
  stroke.
- **Work can be lost.** *Clear* can't be undone after a reload, a browser that's killed can lose a minute,
  and a full one shows a notice but lets the tab close.

## The rules that it keeps

The guesser can propose anything, and a small proved check decides what's shown: `offer.allowed` for a row, and
`fill.allowed` for [a fill](#the-rules-of-a-fill). Each rule below says how much of it is proved. These gaps apply
to them all:

- **Where the guesses go, and all that the page shows, are only tested.** That includes how thick a stroke is
  painted.
- **Which strokes are alike, and which make up one mark, are only tested.** The proofs take those answers on trust.
- **Two strokes touch if their center lines meet,** however thick they are.
- **The rules on outlines and areas are proved of the guesses as they're first offered.** Less is proved
  [at other sizes](#the-rules-of-resizing).
- **The proofs don't rule out a panic,** or a call that never finishes.

**Nothing is suggested until three similar marks have been drawn.** It's proved that a row has no guesses until
each stroke of its pattern has been drawn by hand three times. It's also proved that the row carries on the last
strokes that were inked, that those repeat, and that each guessed stroke takes its color, nib and time from one of
them. Where a row has holes, copies stand in for the missing strokes, and count as part of its latest repeat. That
they're copies, and that the rest are the last strokes inked, is checked on every call. It's only tested that different
marks are told apart at any zoom, that a pattern is found at all, that a guess keeps its mark's shape, and that a mark of
several strokes, such as a cross, has been made three times as a whole.

**Guesses never become ink without being accepted.** These are proved:

- There are just two ways to accept. *Accept all* inks just the guesses on offer, and A is its only shortcut.
  Lifting the pen inks just those that its gesture chose.
- Accepting moves just the chosen guesses to the ink, and leaves the others in order.
- Drawing adds just the stroke that was drawn. Erasing takes out just the strokes that it's given,
  apart from printed ones. Suggesting, filling, resizing and dismissing leave the ink alone.
- The only other ways that the pen's strokes reach the ink are undo, redo and reading what was saved.

Telling a sweep from a stroke is only tested, and a stroke that's taken for a sweep does accept guesses. Also only
tested are which guesses and strokes a gesture passed over, that each button and event runs the right command, and
that only ink is saved and downloaded.

**Guesses stop at an existing outline.** It's proved that a row is cut just before the first guess that would
touch an outline or step over one. A step is a straight line from the middle of one mark to the middle of the next,
and on through the middles of that one's strokes. Finding those middles is only tested.

- **Every stroke of the ink is an outline,** except one of yours or the pen's that's like the row's own marks, is at
  most half as large again, and is [in a row](#what-counts-as-a-row). That's proved, but finding its row is only
  tested.
- **No guess touches a stroke that's unlike the row's marks,** unless it's the one that the row follows. That's
  proved too, and doesn't depend on finding rows.
- **Stitches may cross their seam,** which is the stretch of outline that the row runs along. It's proved that
  they only do if your latest repeat touches it. It's only tested that a seam ends at the next corner.
- **An outline that resembles the marks** is only followed if your latest repeat touches it. That's only tested.

It's only tested that a row goes on as far as an outline. It ends sooner at the edge of the sheet, at the end of
what it follows, after one lap of a loop, and where a guess would land on a mark that's already there, unless
they're straight lines that cross.

**One undo removes exactly the batch that was last accepted.** It's proved that an undo after accepting
puts the sheet back exactly as it was, with those guesses pale again, even if you've dismissed the rest.
If you've drawn, erased or accepted once since, the first undo takes that back, and the second the
batch. It's also proved that undo and redo cancel each other exactly. Going back more than two steps is
only tested, as far as the 200 that are kept. After a reload, or once another tab has changed the same sheet, the
earlier steps can't be undone.

**After a stylus, no touch on the sheet changes the ink or the guesses unless *Fingers draw* is on.** Touches still
work the buttons. It's proved that while the switch is off, nothing that the page takes for a touch is drawing or
erasing, even if it began earlier. Telling a touch from a stylus, that a stylus turns the switch off, and that a
touch can't end another pointer's stroke or move the sheet are only tested. Stet's page tests have no stylus, so
test/stylus.mjs sends Chromium the events of one.

**Beside evenly spaced rows, the guesses keep your spacing to within a quarter.** This is only tested.
[How rows are spaced](#how-rows-are-spaced) gives its limits.

**Erasing or skipping marks of an even row never puts its guesses out of step.** This is only tested, on generated rows,
within [the limits above](#limits).

**The sheet covers its frame or is in the middle of it.** This is only tested, in seven windows.

**The tally.** It's proved that its counts and time are those of the strokes on the sheet, that all you
accept is counted as the pen's and none as yours, and that the percentage is the pen's share, rounded
down.

### The rules of a fill

What's proved above of accepting, undo and the tally holds for a fill's guesses too. It's also proved that
offering a fill leaves the ink and the undo history as they were, and shows at most 500 guesses.

**No guess of a fill touches an outline, or lies outside the area.** It's proved that no guess touches an outline,
even a seam, or any stroke that's unlike your marks. It's also proved that a path leads to each guess from your last
mark, without touching an outline or leaving the sheet. Here an outline is any stroke that would stop your row,
including an accepted guess, or a mark that you've only begun. Finding the middle of your last mark, where the path
starts, is only tested.

**An opening under 120 wide is closed.** This is only tested, against a slow model that slides a coin about.

**A fill never doubles a mark.** It's proved that no stroke of a guess is an exact copy of one that's already inked
in that place. It's also proved that each guess passes a check for retracing the ink or another guess, to within 15.
That check itself is only tested. So is keeping further off than that, or off a mark of another size.

**A fill needs three similar marks by hand.** It's proved that it shows nothing until each stroke of the
pattern has been drawn by hand three times. That it also needs two rows is only tested.

**A fill keeps your pattern and your distance between rows, whether a mark takes one stroke or several.** This is
only tested, on generated rows of bricks, pairs, fans and tufts, with their strokes in any order.

**Strokes that join are offered, left out and accepted together,** in a row or a fill. This is only tested, and so is
that beginning a mark doesn't change which strokes make up the marks.

**A sweep along one row of a fill inks nothing from another row.** This is only tested, on generated fills and screens.

**A fill covers the area.** This is only tested, since a fill that showed nothing would keep all the proved rules.
So "The area is full" isn't proved. Nor is it proved that the guesses copy your marks, that they're the nearest, or
that asking again offers just what's missing.

test/crowded.mjs times a fill in Chromium, on 21 sheets of 2,500 strokes, and allows a second, or more as the
machine is slow. On one that ran at a little over half speed, most took under 0.8 seconds, and the slowest 1.2.

### The rules of resizing

**Resizing never changes the ink.** This is proved, and so is that it leaves the undo history alone.

**The size goes by tenths from 50% to 150%, and lasts for one offer.** It's proved that a press moves the percentage
by 10 or changes nothing, that accepting keeps it, and that drawing, erasing, dismissing and a new offer each put it
back to 100%. It's only tested that a press takes effect when it should.

**Each guess shrinks or grows about its own middle, as a whole.** This is only tested, and so is that the rest of a
begun mark keeps its size. It's proved that each is made from one of the first guesses, with the same color and nib,
and that one you've accepted isn't offered again.

**Resizing never turns a line into a dot, or a dot into a line.** This is proved. So is that each stroke is packed for
saving as the one that it is, and unpacked as the one that was saved. Telling which it is as you draw, and painting it
so, are only tested.

**What you accept is exactly what you saw pale.** What's proved above of accepting, undo and the tally holds at any
size. That the page shows the guesses that are on offer is only tested.

**If you've accepted none, going back to 100% brings the very guesses that were first offered.** This is proved,
however often you've pressed *Smaller* and *Larger*.

**A resized guess touches no outline.** This is proved of the outlines that were there when it was first offered,
apart from a row's seam. Guesses that you've accepted from the same offer don't count as outlines. It's also proved
that a resized fill passes the same check against doubling a mark. It's only tested that a resized row never steps
over an outline, that a resized fill stays in its area, and that a guess is kept wherever it has room.

slow/resizing.mjs gives a press the same time as a fill, and it usually takes less. That script is run by hand, as
its first lines say.

## How rows are spaced

A row that starts in step with the one beside it stays in step, so that staggered rows stay staggered.
But if that would put any gap more than a quarter off the one that you drew, or a fifth beside a row
that bends, your spacing wins for the whole row. It follows the same course just as far, and the page
doesn't say *In step*. Your gap is the average over the last six repeats or fewer, between their middles.

The pen can't tell a row that you closed up on a bend from one that the bend closed up. So the guesses
only go past those limits, closing up or opening out with the row beside, if that row is **straight and
plainly uneven**:

- It's straight if no mark is off the line between its ends by more than a twentieth of its length.
- It's plainly uneven if the gaps that you drew in it, taken up to three at a time, differ by over a tenth
  and by more than a hand's slips. Where the pen drew them, they have to differ by over two thirds.

A row that you drew by hand is only followed while it turns by less than about 18° from one repeat to
the next. Beside a row that closes on itself, the guesses may go straight on, and a new row that starts
just where it closed may be misread as part of a longer pattern.

## What counts as a row

An earlier row doesn't stop a new one of the same marks, so scales can overlap and hatching can cross.
Besides the marks that the pen is carrying on, a stroke is in a row if it's:

- **A guess that you accepted.**
- **One of three or more alike, inked one after another** along a line or a gentle curve. They can be
  accepted guesses, or part of a pattern that has no more strokes than the new row's.
- **One of three that match closely and are evenly spaced in a straight line,** in any order or color.
  One gap may be double, where a mark was erased, so long as the stroke still has a neighbor. Guesses
  that were accepted after the stroke don't count here, and only the 60 nearest of its size are tried.
- **One of the two that started a row beside another,** even if you accepted no guess.

The last two kinds can be at most two and a half times as far apart as the new row's marks.

A straight stroke with a corner at each end is the side of a figure, if the strokes that it meets were
inked within three of it. It stops any row of single strokes. Straight strokes that carry each other
on, end to end and one after another, are pieces of one line, and stop any row. Both apply to accepted
guesses too.

A stroke at the end of a run of four or more is left out if it fits far worse than the others fit each
other. So a line that you drew just before your marks doesn't set their spacing.

**An outline can still be mistaken for a mark,** and crossed, where it's like the marks and:

- it's one of three or more in line, such as the posts of a fence or the lines of a grid;
- it's about where the next mark of a row would go, and either matches them closely or was drawn just
  before or after them. If it came just before, it can also shift the spacing. The shakier the marks,
  the further off it can be;
- it was drawn just before only two marks. The pen takes those for three, and may guess from them. A
  third mark usually puts that right;
- it's one of two that were drawn in step beside a row;
- it's an accepted guess, and isn't a straight side of a figure or a piece of a line; or
- it's a side of one of several figures in line, and the new row's pattern takes several strokes.

The other way round, a mark that's far out of step, or that erasing has left on its own, is an outline.

## The code

It's all in site/src.

| Files | Their job |
|-|-|
| geometry, offer, fill, drawing, tally | The rules, with their claims |
| resizing | The guesses at another size, with its claims |
| crossing, undoing | Proofs of when segments meet, and of undo and redo |
| curves, shape, stroke | Strokes, and when two are alike |
| guesser, run, trend, track, edges, rows, forecast, reading | Finding a pattern and carrying it on |
| holes | Finding the marks that an even row has lost |
| spacing | Whether guesses keep the artist's spacing |
| filler, swatch, matching, course, layout, stencil | Finding two rows, and laying out a fill from them |
| area, barriers | The paper that a fill can reach |
| membership | Whether a stroke is in a row |
| gesture, sweep, lanes | Telling a sweep from a stroke, and which rows it goes along |
| desk, pointer, commands, demo, saved | The page's state, and what each press does to it |
| app, header, toolbar, paper, prompt, notes, paths, export | What's drawn |
| subjects, lessons, art/ | The practice sheets |

The page uses Stet's look, icons, tabs, dialog, toasts, tooltips, shortcuts, extra/undo and
extra/zoomable. It leaves out widgets/menus, since every ink and nib fits in the toolbar, one press away.
