# The Pen That Guesses Ahead

Draw a few scales, bricks or stitches, and the pen offers the next dozen in your own hand. It's a web
page of HTML and SVG, written in Stet. Stet's pages are experimental, and this one has only been tried
in Chromium, with simulated hands.

    stet run --watch    # serves the page, and needs Node 22.15 or later
    stet prove          # proves the claims
    stet test --scripts # runs the tests, some of them in Chromium

## Using it

- **Draw a small mark three times in a row,** or press *Show me*. Pale guesses appear ahead. They follow
  an outline or an earlier row that you're beside, and carry on any plain change of spacing, size or angle.
- **Drag along the guesses** to accept them, tap one, or press A for all that show. If they're wrong,
  keep drawing, even on top of them. A stroke within 35° of their row is a sweep if it's straight or
  goes more than 70 pixels, so to draw one like that, press Escape first. While the next of several
  guesses is a dot, a tap draws a dot.
- **Patterns** can have up to six strokes, which may differ in shape, size, angle or color. Draw the
  whole pattern three times. Beside a row of the same marks, twice is usually enough.
- **Strokes that join up are one mark,** if you draw them one after another, in any order. They're offered,
  left out and accepted together. In the middle of a mark, the first guess is the rest of it.
- **Start a second row beside the first,** and press *Fill the area* or F. Pale rows
  [cover the whole area](#filling-an-area), and you accept them in the same ways.
- **Press *Smaller* or *Larger*,** or [ or ], to [resize the guesses](#resizing-the-guesses) of a row or a fill.
- **Escape, undo and redo** cancel a stroke that's under way. A, F, [ and ] do nothing until the pen has lifted.
- **Once a stylus has touched a sheet,** a touch on any sheet does nothing with the pen or the eraser, so
  your hand can rest there. Touches still work the buttons, *Move the sheet* and the border round the
  sheet, which pans and zooms. A switch appears, *Fingers draw*, which lets them draw again until you turn
  it off. A reload starts afresh, so a palm can still draw before the first stylus stroke.
- **A mouse** always works, and brings no switch. While fingers can draw, a stylus or a mouse takes over
  from a touch that's down.
- **The tally** counts the strokes on the sheet. The time saved is how long the pen was down for the
  strokes that were copied. The marks of *Show me* count as drawn by hand.

There are three sheets to practice on and a blank one. Their ink is kept in the browser, though
guesses and undo history don't outlast a reload. *Download* gives an SVG file.

## Filling an area

A fill is ready when the last marks that you drew by hand start a row beside another of the same marks,
whatever became of their guesses, and even after a reload. Until then, asking changes nothing, and the
page says what to draw.

- **The area** is the paper that can be reached from the middle of your last mark without crossing an
  outline or leaving the sheet. **An opening under 120 wide counts as closed,** including one at the edge of
  the sheet. That's about ten pixels, on a sheet of 12,000 by 8,000.
- **The course** is that of the nearest outline that both rows keep beside, from corner to corner.
  Otherwise it's the rows' own: straight, round a circle, or as they wave. Past its ends it goes straight on.
- **The rows** are as far apart as yours, and keep your spacing to within a quarter. Each straight row is
  staggered from the last as your second was from your first. Both are measured between the middles of
  whole marks, or of marks that huddle, such as the blades of a tuft.
- **The pattern** is the whole of one that your second row has twice or more and the row beside has three
  times, however alike its strokes are. A row that's really of one mark, as in hatching, fills with that mark.
- **The marks** copy the last three repeats of your second row, in its colors. If they were growing,
  spinning or closing up, they stay as you last drew them by hand.
- **A guess is left out** if it would touch an outline, even a seam, or land on a mark. Its neighbors keep
  their places. Hatching still crosses hatching. A mark that you've only begun is left for you to finish.
- **At most 500 guesses show,** those nearest your last mark. Ask again for what's still missing.
- **A sweep** has to run along one of the rows, so a line across them is drawing. A tap takes a guess even
  if it's a dot.
- **Escape, drawing and erasing** dismiss a fill. Asking is no step to undo.

## Resizing the guesses

Each press changes the size by a tenth of what was first offered, from 50% to 150%, and the toolbar shows the
percentage. A press past either end does nothing, and nor does one with nothing to resize.

- **Each guess shrinks or grows about its own middle,** and keeps its place, angle, color and nib. A mark of
  several strokes is resized as a whole. The rest of a mark that you've only begun keeps its size.
- **Resizing offers no new places, and outlines still stop the guesses.** A row ends before the first that would
  touch one at this size, or leave the sheet. A fill leaves out each that would, or that would double a mark.
  They come back at a size that has room for them. Larger guesses may overlap each other and your rows.
- **The size lasts for that offer,** through a row's later dozens or the rest of a fill. Drawing, erasing, Escape
  and a new fill each go back to 100%.
- **Resizing is no step to undo,** and doesn't lose a redo. Undoing an accept brings the guesses back at the size
  that they had just before it, or just before you redid it.

## Limits

- **A fence or a grid doesn't stop hatching,** since three like lines in a row look just like hatching
  that's to be crossed. [The other doubtful outlines](#what-counts-as-a-row) are listed below.
- **A guess may come up to an outline's middle,** so bold ink can overlap by a few pixels.
- **A scale and a vee are similar marks.** So scale, vee, scale brings guesses, which seldom alternate
  until there are six.
- **A row's own first mark may stop it,** if the marks overlap and it's over half as large again as the last.
- **A fill needs its two rows close together,** at most twice a mark's size and 400 more apart, with one of
  your last six repeats abreast of the first row.
- **Strokes that don't join are separate marks,** such as the blades of a tuft. So a fill may leave part of a
  tuft beside an outline or another mark.
- **All the marks of one row need their strokes in the same order,** though the next row's may differ.
- **Like strokes that don't join are only a pattern if it's plainer than your hand's slips.** Otherwise they're
  filled as hatching. A row's own guesses need three tufts, even beside a row of them.
- **A fill can be uneven where its rows meet,** down the middle of a loop or inside a sharp bend. It may
  leave a strip bare there, or let long marks overlap.
- **The pen reads resized guesses as they were inked,** once you've accepted them. So if you carry their row on by
  hand at another size, its next guesses mix the two sizes, or there are none. One that's over half as large again
  as your latest mark is an outline to later offers, as it can be from about 130%.
- **A fill may put a whole mark over what's left of a resized one,** if you've erased some of its strokes.
- **The keyboard** can accept all, fill, resize, undo or clear. It can't draw, accept one guess or erase one
  stroke.
- **Work can be lost.** *Clear* can't be undone after a reload, a browser that's killed can lose a minute,
  and a full one shows a notice but lets the tab close.

## The rules that it keeps

The guesser can propose anything, and a small proved check, `offer.allowed`, decides what's shown. What's
said here of suggesting and of outlines is about a row's guesses. A fill has its own check, `fill.allowed`,
and [its own rules](#the-rules-of-a-fill).

**Nothing is suggested until three similar marks have been drawn.** It's proved that no guess is
allowed until each stroke of the pattern has three like it on the sheet, drawn by hand. It's also
proved that the marks that are carried on are the last on the sheet, that each is like its fellow in
the next repeat, and that each guessed stroke has the pen, the time and the number of points of one of
them. What counts as alike, that a pattern is found at all, and that a guess keeps its mark's shape are
only tested. The proof counts strokes, so it's also only tested that a mark of several, such as a cross,
has been made three times as a whole.

**Guesses never become ink without being accepted.** These are proved:

- Whatever is pressed, the page can only accept guesses by the command *Accept all*, which inks just
  those on offer, or by lifting the pen, which inks just those that its gesture chose. A is the only
  shortcut for that command.
- Accepting moves just the chosen guesses from the row to the ink, and leaves the others in order.
- Drawing adds just the stroke that was drawn. Erasing takes out just the strokes that it's given,
  apart from printed ones. Suggesting, filling, resizing and dismissing leave the ink alone.
- The only other ways that the pen's strokes reach the ink are undo, redo and reading what was saved.

Telling a sweep from a stroke, which guesses and strokes a gesture passed over, and that each button
and event runs the right command are only tested. So are the download, and that only ink is saved.

**Guesses stop at an existing outline.** It's proved that a proposed row is cut just before the first
guess that would touch an outline or step over one. To touch is to share a point, by the lines' middles
and not their thickness. The steps are straight, from the middle of your last stroke to the middle of
each guess in turn, and from there through the middles of its own strokes. Finding those middles, and
rounding them to the grid, are only tested.

- It's proved that an outline is any stroke of the ink, except one of yours or the pen's that's like
  the row's own marks, is at most half as large again, and is found to be
  [in a row](#what-counts-as-a-row). Finding its row is only tested.
- Apart from that rule, it's proved that no guess touches a stroke that's unlike the row's marks, whoever
  inked it, unless it's the one that the row follows.
- Stitches cross the edge that they follow. So if your latest repeat touches the stretch of outline that
  the row runs along, its guesses may touch that stretch too. It's proved that this takes such a touch.
  That the stretch ends at the next corner is only tested.
- An outline that resembles the marks is only followed if your latest repeat touches it, which is only
  tested.

The guesser ends a row sooner at the edge of the sheet, at the end of what it follows, after one lap of
a loop, and where a guess would land on a mark that's already there, unless they're straight lines that
cross. So that a row goes on as far as an outline is only tested.

**One undo removes exactly the batch that was last accepted.** It's proved that an undo after accepting
puts the sheet back exactly as it was, with those guesses pale again, even if you've dismissed the rest.
If you've drawn, erased or accepted once since, the first undo takes that back, and the second the
batch. It's also proved that undo and redo cancel each other exactly. Going back more than two steps is
only tested, as far as the 200 that are kept.

**After a stylus, no touch changes the ink or the guesses unless *Fingers draw* is on.** It's proved that
while the switch is off, no gesture that's recorded as a touch's is under way, even one that began
earlier. Telling a touch from a stylus, that a stylus turns the switch off, and that a touch can't lift
another pointer's gesture or move the sheet are only tested. Stet's page tests have no stylus, so
test/stylus.mjs sends Chromium the events of one.

**Beside evenly spaced rows, the guesses keep your spacing to within a quarter.** This is only tested.
[How rows are spaced](#how-rows-are-spaced) gives its limits.

**The tally.** It's proved that its counts and time are those of the strokes on the sheet, that all you
accept is counted as the pen's and none as yours, and that the percentage is the pen's share, rounded
down.

Where the guesses go, and all that the page shows, are only tested. The proofs are about calls that
finish, and don't rule out a panic.

### The rules of a fill

What's proved above of accepting, undo and the tally holds for a fill's guesses too. It's also proved that
offering a fill leaves the ink and the undo history as they were, and shows at most 500 guesses.

**No guess of a fill touches an outline, or lies outside the area.** It's proved that no stroke of a guess
touches an outline, even a seam, and that an unbroken path leads to each from your last mark without
touching one or leaving the sheet. An outline is what would have stopped your row when you drew it, any
guess accepted since that would, and a mark that you've only begun. Apart from that rule, it's proved that
no guess touches a stroke that's unlike your marks. Finding the middle of your last whole mark, where the path
starts, is only tested. So is that **an opening under 120 is closed,** against a slow model that slides a
coin about.

**A fill never doubles a mark.** It's proved that no guess has the very same line as a stroke of the ink,
and that none retraces the ink or an earlier guess, to within 15 in all its strokes. That it keeps further off
than that, and that asking again offers just what's missing, are only tested.

**A fill needs three similar marks by hand.** It's proved that it shows nothing until each stroke of the
pattern has three like it, drawn by hand. That it also needs two rows is only tested.

**A fill keeps your pattern and your distance between rows, whether a mark takes one stroke or several.** This is
only tested, on generated rows of bricks, pairs, fans and tufts, with their strokes in any order. So is that
**strokes that join are offered, left out and accepted together,** in a row's guesses too.

A fill that showed nothing would keep all the proved rules. That it covers the area, where its guesses go, that
they copy your marks and that they're the nearest are only tested. test/crowded.mjs times it in Chromium, on
21 sheets of 2,500 strokes, and allows a second, or more as the machine is slow. On one that ran at a little over
half speed, most took under 0.8 seconds, and the slowest 1.2.

### The rules of resizing

**Resizing never changes the ink.** It's proved that it leaves the ink and the undo history as they were, that a
press moves the size by just 10 points within 50% to 150% or changes nothing, and that drawing, erasing, dismissing
and a new offer each leave it at 100%. That a press does take effect, where there's something to resize, is only
tested.

**What you accept is exactly what you saw pale.** What's proved above of accepting, undo and the tally holds at any
size, and so does that accepting keeps the size. That the page draws the guesses that are on offer is only tested.

**If you've accepted none, going back to 100% brings the very guesses that were first offered.** This is proved,
after any presses. It's also proved that each guess is one of those, resized, with its pen and number of points,
and that resizing never brings back one that has left the offer. Where its points go, and finding the rest of a
begun mark, are only tested.

**A resized guess touches no outline.** It's proved that none touches what was an outline when it was first offered,
apart from a row's seam, and that none of a fill's doubles a mark that was there then. Guesses that you've accepted
from the same offer don't stop the rest. Each size also goes through `offer.allowed` or `fill.allowed` again, but
that this ends a row or keeps a fill in its area is only tested. So are that a guess is kept wherever it has room,
and that a later fill keeps off resized marks. slow/resizing.mjs gives a press the same time as a fill, and it
usually takes less. That script is run by hand, as its first lines say.

## How rows are spaced

A row that starts in step with the one beside it stays in step, so that staggered rows stay staggered.
But if that would put any gap more than a quarter off the one that you drew, or a fifth beside a row
that bends, your spacing wins for the whole row. It follows the same course just as far, and the page
doesn't say *In step*. Your gap is the average over the last six repeats or fewer, between their middles.

The pen can't tell a row that you closed up on a bend from one that the bend closed up. So the guesses
only go past those limits, closing up or opening out with the row beside, if that row is **straight and
plainly uneven**:

- It's straight if no mark is off the line between its ends by more than a twentieth of its length.
- It's plainly uneven if the gaps that you drew in it, taken up to three at a time, differ by over a tenth
  and by more than a hand's slips. Where the pen drew them, they have to differ by over two thirds.

A row that you drew by hand is only followed while it turns by less than about 18° from one repeat to
the next. Beside a row that closes on itself, the guesses may go straight on, and a new row that starts
just where it closed may be misread as part of a longer pattern.

## What counts as a row

An earlier row doesn't stop a new one of the same marks, so scales can overlap and hatching can cross.
Besides the marks that the pen is carrying on, a stroke is in a row if it's:

- **A guess that you accepted.**
- **One of three or more alike, inked one after another** along a line or a gentle curve. They can be
  accepted guesses, or part of a pattern that has no more strokes than the new row's.
- **One of three that match closely and are evenly spaced in a straight line,** in any order or color.
  One gap may be double, where a mark was erased, so long as the stroke still has a neighbor. Guesses
  that were accepted after the stroke don't count here, and only the 60 nearest of its size are tried.
- **One of the two that started a row beside another,** even if you accepted no guess.

The last two kinds can be at most two and a half times as far apart as the new row's marks.

A straight stroke with a corner at each end is the side of a figure, if the strokes that it meets were
inked within three of it. It stops any row of single strokes. Straight strokes that carry each other
on, end to end and one after another, are pieces of one line, and stop any row. Both apply to accepted
guesses too.

A stroke at the end of a run of four or more is left out if it fits far worse than the others fit each
other. So a line that you drew just before your marks doesn't set their spacing.

**An outline can still be mistaken for a mark,** and crossed, where it's like the marks and:

- it's one of three or more in line, such as the posts of a fence or the lines of a grid;
- it's about where the next mark of a row would go, and either matches them closely or was drawn just
  before or after them. If it came just before, it can also shift the spacing. The shakier the marks,
  the further off it can be;
- it was drawn just before only two marks. The pen takes those for three, and may guess from them. A
  third mark usually puts that right;
- it's one of two that were drawn in step beside a row;
- it's an accepted guess, and isn't a straight side of a figure or a piece of a line; or
- it's a side of one of several figures in line, and the new row's pattern takes several strokes.

The other way round, a mark that's far out of step, or that erasing has left on its own, is an outline.

## The code

It's all in site/src.

| Files | Their job |
|-|-|
| geometry, offer, fill, drawing, tally | The rules, with their claims |
| resizing | The guesses at another size, with its claims |
| crossing, undoing | Proofs of when segments meet, and of undo and redo |
| curves, shape, stroke | Strokes, and when two are alike |
| guesser, run, trend, track, edges, rows, forecast, reading | Finding a pattern and carrying it on |
| spacing | Whether guesses keep the artist's spacing |
| filler, swatch, matching, course, layout, stencil | Finding two rows, and laying out a fill from them |
| area, barriers | The paper that a fill can reach |
| membership | Whether a stroke is in a row |
| gesture, sweep | Telling a sweep from a stroke |
| desk, pointer, commands, demo, saved | The page's state, and what each press does to it |
| app, header, toolbar, paper, prompt, notes, paths, export | What's drawn |
| subjects, lessons, art/ | The practice sheets |

The page uses Stet's look, icons, tabs, dialog, toasts, tooltips, shortcuts, extra/undo and
extra/zoomable. It leaves out widgets/menus, since every ink and nib fits in the toolbar, one press away.
