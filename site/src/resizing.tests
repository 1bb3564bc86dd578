import test_tabs { BrowserTab, css, wait }
import ./answers { after_drawing, are_at_places, are_strokes, middles_of_marks, strokes_of }
import ./artist {
  are_round, blank_sheet, blank_sheet_on_a_phone, boxes_in, circle, drag, drag_a_finger, draw,
  draw_afresh, draw_the_rings, paths_in, press, put_down, rings, shows, tally_in, with_the_rings,
}
import ./curves { Vec, vec }
import ./desk
import ./doodles { Doodle, between, by_shaky_hand, level, marks, spaced, straight }
import ./drawing { Drawing }
import ./figures { Figure, brick_drawn_round, brick_with_ends_last, drawn_at, in_any_order }
import ./stroke { Pen }
import ./subjects { Subject }
import ./sweep
import ./walls { after_filling, five_bricks, five_downward, the_box, wall }

fn resize_to(edit drawing: Drawing, percent: Int) {
  steps = (percent - drawing.sheet.percent) / 10
  for _ in 0..steps.abs() {
    drawing.resize(if steps < 0 { :smaller } else { :larger })
  }

  expect drawing.sheet.percent == percent
}

fn any_size(share: u8) -> Int { 50 + 10 * (Int(share) % 11) }

// They're 300 across, and bring a guess every 500 from x = 2500 to 11500.
fn the_rings(y: F64 = 2000.0) -> List<Stroke> { marks(:ring, 300.0, level(3, 1000.0, y, 500.0)) }

fn widths_of(strokes: [Stroke]) -> List<Int> {
  strokes.map(one => one.line.bounds.right - one.line.bounds.left)
}

fn places_of(drawing: Drawing) -> List<Vec> { middles_of_marks(drawing.sheet.guesses) }

test "each point of a guess moves straight to or from its middle, and the pen stays" (
  kind: Doodle,
  pen: Pen,
  shares: [u8; 2],
  seed: u16,
) {
  row = doodles.strokes(
    3,
    n => kind.at(1000.0 + 600.0 * n, 2000.0, degrees: between(0.0, 360.0, shares[0])),
  )
  var drawing = after_drawing(by_shaky_hand(row, seed).map(one => Stroke(one.curve(), pen: pen)))
  (first, percent) = (strokes_of(drawing.offered()), any_size(shares[1]))
  if first.is_empty() { return }

  resize_to(edit drawing, percent)
  for i, one in strokes_of(drawing.offered()) {
    expect one.pen == pen and curves.distance(one.center(), first[i].center()) < 3.0
    for n, point in one.curve() {
      expect curves.distance(
        point,
        first[i].center().mix(first[i].curve()[n], F64(percent) / 100.0),
      ) < 1.0
    }
  }
}

test "the size goes by tenths from 50% to 150%, and comes back to the very first guesses" {
  var drawing = after_drawing(the_rings())
  first = copy drawing.sheet
  for width in [330, 360, 390, 420, 450, 450, 450] {
    drawing.resize(:larger)
    expect widths_of(strokes_of(drawing.sheet.guesses)) == List.filled(19, width)
  }

  for _ in 0..12 { drawing.resize(:smaller) }
  expect widths_of(strokes_of(drawing.sheet.guesses)) == List.filled(19, 150)
  for _ in 0..5 { drawing.resize(:larger) }
  expect drawing.sheet == first
}

test "a brick is resized whole, and the rest of one that's begun keeps its size" (seed: u16) {
  (brick, begun) = (in_any_order(brick_drawn_round(), seed), each(0..=3))
  var drawing = after_drawing(drawn_at(brick, level(4, 1400.0, 1200.0, 600.0))[..12 + begun])
  resize_to(edit drawing, 50)
  half = figures.halved(brick)
  next = drawn_at(if begun == 0 { half } else { brick[begun..] }, [vec(3200.0, 1200.0)])
  expect are_strokes(drawing.offered()[0].strokes, next)
  expect are_strokes(
    strokes_of(drawing.offered()[1..]),
    drawn_at(half, level(11, 3800.0, 1200.0, 600.0)),
  )

  // Once the rest has been accepted, the next guess doesn't take its place.
  drawing.accept([0])
  resize_to(edit drawing, 100)
  resize_to(edit drawing, 50)
  expect are_strokes(drawing.offered()[0].strokes, drawn_at(half, [vec(3800.0, 1200.0)]))
}

test "there's nothing to resize with no guesses, or with just the rest of a mark" {
  fence = Stroke(straight(3520.0, 0.0, 3520.0, 4000.0))
  row = drawn_at(brick_drawn_round(), level(4, 1400.0, 1200.0, 600.0))
  (ink, count) = each((the_rings()[..2], 0), ([fence] + row[..14], 1))
  var drawing = after_drawing(ink)
  before = copy drawing.sheet
  drawing.resize(each(Change.all))
  expect drawing.offered().size == count and drawing.sheet == before
}

test "a tap still takes a small ring that has shrunk to the size of a dot" {
  var drawing = after_drawing(marks(:ring, 90.0, level(3, 1000.0, 2000.0, 200.0)))
  resize_to(edit drawing, 50)
  expect drawing.offered()[0].strokes[0].size() < 50.0
  expect sweep.tapped(vec(1800.0, 2000.0), drawing.offered(), 70.0, false) == 1
}

// Its tip is 190 from the middle of the guess at x = 4000.
fn spike() -> Stroke { Stroke(straight(4000.0, 2190.0, 4000.0, 4000.0)) }

test "a row ends before a guess that has grown into an outline, until that has room again" {
  var drawing = after_drawing([spike()] + the_rings())
  resize_to(edit drawing, 130)
  expect are_at_places(places_of(drawing), level(3, 2500.0, 2000.0, 500.0))
  drawing.accept([0, 1, 2])
  expect drawing.offered().is_empty()
  resize_to(edit drawing, 120)
  expect are_at_places(places_of(drawing), level(16, 4000.0, 2000.0, 500.0))
}

test "a row ends before a guess that has shrunk onto an outline" {
  // It hangs into the scale at x = 4000.
  icicle = Stroke(straight(4070.0, 0.0, 4070.0, 2010.0))
  var drawing = after_drawing([icicle] + marks(:scale, 300.0, level(3, 1000.0, 2000.0, 500.0)))
  expect drawing.sheet.guesses.size == 19
  resize_to(edit drawing, 50)
  expect are_at_places(places_of(drawing), level(3, 2500.0, 2000.0, 500.0))
}

test "a guess that has been accepted isn't offered again, and doesn't stop the row" {
  var drawing = after_drawing([spike()] + the_rings())
  drawing.accept([3])
  resize_to(edit drawing, 150)
  drawing.accept([3])
  resize_to(edit drawing, each(50, 100, 140))
  expect are_at_places(
    places_of(drawing),
    level(3, 2500.0, 2000.0, 500.0) + level(14, 5000.0, 2000.0, 500.0),
  )
}

test "smaller guesses don't go on to a place that had no room before" {
  var drawing = after_drawing([Stroke(straight(4100.0, 0.0, 4100.0, 4000.0))] + the_rings())
  resize_to(edit drawing, 50)
  expect are_at_places(places_of(drawing), level(3, 2500.0, 2000.0, 500.0))
}

test "no guess of a row grows off the sheet" {
  var drawing = after_drawing(the_rings(y: 190.0))
  resize_to(edit drawing, 150)
  expect drawing.offered().is_empty()
  resize_to(edit drawing, 120)
  expect drawing.sheet.guesses.size == 19
}

test "stitches cross their seam at any size" {
  seam = Stroke(straight(500.0, 2000.0, 6000.0, 2000.0))
  stitches = spaced(3, 1000.0, 400.0).map(x => Stroke(Doodle.dash.at(x, 2000.0, degrees: 70.0)))
  var drawing = after_drawing([seam] + stitches)
  places = places_of(drawing)
  resize_to(edit drawing, each(50, 150))
  expect places.size >= 10 and places_of(drawing) == places
}

test "resizing is no step to undo and keeps a redo, and an undo brings back the size" {
  var drawing = after_drawing(the_rings())
  resize_to(edit drawing, 80)
  before = copy drawing.sheet
  drawing.accept([0, 1])
  resize_to(edit drawing, 120)
  drawing.undo()
  expect drawing.sheet == before

  resize_to(edit drawing, 50)
  drawing.redo()
  expect widths_of(drawing.sheet.ink) == [300, 300, 300, 240, 240] and drawing.sheet.percent == 120
  drawing.undo()
  expect drawing.sheet.percent == 50
  drawing.undo()
  expect drawing.sheet.ink == the_rings()[..2]
}

test "a fill keeps its places and its rows at every size, and a new one is at 100%" {
  var drawing = after_filling([the_box()] + five_bricks())
  (first, percent) = (copy drawing.sheet, 10 * each(5..=15))
  resize_to(edit drawing, percent)
  expect drawing.offered().map(one => (one.center, one.lane))
    == first.guesses.map(one => (one.center, one.lane))
  expect widths_of(strokes_of(drawing.offered())) == List.filled(48, 5 * percent)
  desk.offer_fill(edit drawing)
  expect drawing.sheet == first
}

test "a fill leaves out just the guesses that have grown into an outline, until they have room" {
  var drawing = after_filling([Stroke(doodles.box(1000.0, 1000.0, 5900.0, 3140.0))] + five_bricks())
  first = copy drawing.sheet
  resize_to(edit drawing, 150)
  expect are_at_places(
    five_downward() + places_of(drawing),
    wall().filter(at => at.x < 5600.0 and at.y < 3000.0),
  )
  resize_to(edit drawing, 100)
  expect drawing.sheet == first and first.guesses.size == 48
}

test "the rest of a fill can be resized, even where it overlaps the guesses that were accepted" {
  var drawing = after_filling([the_box()] + by_shaky_hand(five_bricks(), 1))
  var untouched = copy drawing
  resize_to(edit drawing, 150)
  taken = [10, 11, 20].map(i => drawing.offered()[i].center)
  drawing.accept([10, 11, 20])
  percent = each(50, 100, 110, 140)
  resize_to(edit drawing, percent)
  resize_to(edit untouched, percent)
  expect drawing.offered().size > 25
  expect drawing.offered() == untouched.offered().filter(guess => not taken.has(guess.center))
}

test "bricks that have grown until they share a side never ink it twice" {
  var drawing = after_filling([the_box()] + drawn_at(brick_with_ends_last(), five_downward()))
  for _ in 0..2 {
    resize_to(edit drawing, 110)
    resize_to(edit drawing, 120)
    drawing.accept(List.filled_by(48, i => i))
  }

  ink = drawing.sheet.ink
  expect ink.size > 100 and Set.of(ink.map(one => one.line.points)).size == ink.size
}

type Press = resize_to(u8) | accept([u8; 4]) | undo | redo
type Presses = List<Press> where it.size <= 8

test "whatever is pressed, each guess is in a free place of the first offer, and clear of the outlines" (
  kind: Doodle,
  is_fill: Bool,
  presses: Presses,
  seed: u16,
) {
  outlines = Subject.cottage.outlines()
  rows = level(3, 2900.0, 6800.0, 500.0) + level(3, 3150.0, 6400.0, 500.0)
  ink = outlines + by_shaky_hand(marks(kind, 300.0, rows[..if is_fill { 6 } else { 3 }]), seed)
  var drawing = if is_fill { after_filling(ink) } else { after_drawing(ink) }
  first = places_of(drawing)
  for press in presses {
    match press {
      :resize_to(share) => if not drawing.sheet.waiting().is_empty() {
        resize_to(edit drawing, any_size(share))
      }
      :accept(chosen) => drawing.accept(chosen.map(i => Int(i) % max(drawing.offered().size, 1)))
      :undo => if drawing.sheet.ink.size > ink.size { drawing.undo() }
      :redo => drawing.redo()
    }

    inked = drawing.sheet.ink[ink.size..].map(one => one.center())
    free = first.filter(at => not inked.any(one => curves.distance(one, at) < 30.0))
    expect places_of(drawing).all(at => free.has(at))
    expect drawing.sheet.percent != 100 or places_of(drawing) == free
    for one in strokes_of(drawing.sheet.guesses) {
      expect not outlines.any(outline => outline.line.touches(one.line))
    }
  }
}

// Four marks and then three, in a shaky hand.
fn shaky_rows(figure: Figure, seed: Int) -> List<Stroke> {
  places = level(4, 1500.0, 1400.0, 600.0) + level(3, 1800.0, 1750.0, 600.0)
  [the_box()] + by_shaky_hand(drawn_at(figure, places), seed)
}

// Accepts those of the guesses that have room at this size and are wanted, at it or else at 100%.
fn ink_after(
  take drawing: Drawing,
  percent: Int,
  is_resized: Bool,
  is_wanted: fn(Int) -> Bool,
) -> List<Stroke> {
  if drawing.offered().is_empty() { return drawing.sheet.ink }
  resize_to(edit drawing, percent)
  numbers = drawing.offered().map(guess => guess.number).filter(is_wanted)
  if not is_resized { resize_to(edit drawing, 100) }
  drawing.accept(
    List
      .filled_by(drawing.offered().size, i => i)
      .filter(i => numbers.has(drawing.offered()[i].number))
  )
  drawing.sheet.ink
}

// Past 120%, a copy of a shaky hand's larger mark can be half as large again as its last. That
// makes it an outline once it's been accepted.
test "a fill carries on from a row's guesses in the same way, if they were accepted at another size" (
  kind: Doodle,
  share: u8,
  seed: u16,
) {
  (drawing, percent) =
    (after_drawing(shaky_rows([kind.at(0.0, 0.0)], seed)), 50 + 10 * (Int(share) % 8))
  resized = after_filling(ink_after(drawing, percent, true, _ => true))
  plain = after_filling(ink_after(drawing, percent, false, _ => true))
  expect resized.offered() == plain.offered()
}

test "asking for a fill again offers just what's missing, and never doubles a resized mark" (
  kind: Doodle,
  share: u8,
  seed: u16,
) {
  figure = each<Figure>(
    [kind.at(0.0, 0.0)],
    in_any_order(brick_drawn_round(), seed),
    figures.pair_of_lines(),
    figures.tuft(),
  )
  drawn = drawn_at(figure, five_downward())
  ink = [the_box()]
    + if figure.size == 1 {
      by_shaky_hand(drawn, seed)
    } else {
      figures.by_steady_hand(drawn, seed)
    }

  (drawing, percent) = (after_filling(ink), any_size(share))
  missing = after_filling(ink_after(drawing, percent, false, number => (number + seed) % 3 != 0))
  again = after_filling(ink_after(drawing, percent, true, number => (number + seed) % 3 != 0))
  expect places_of(again).all(at => places_of(missing).has(at))
  if percent <= 120 { expect again.offered() == missing.offered() }
}

test "a fill doesn't double resized bricks that were accepted further along a row" {
  var drawing = after_drawing([the_box()] + drawn_at(brick_drawn_round(), five_downward()))
  resize_to(edit drawing, each(50, 70, 130, 140, 150))
  drawing.accept([1, 3])
  desk.offer_fill(edit drawing)
  expect drawing.offered().size > 30
  expect not places_of(drawing)
    .any(at => at.y.is_near(1500.0, 50.0) and [3500.0, 4700.0].any(x => at.x.is_near(x, 50.0)))
}

fn percent_in(tab: BrowserTab) -> Text { tab.texts(css(".sizes span"))[0] }

test "smaller guesses keep their places, and a tap inks one as it was shown, with its pen"
    with test_tabs {
  set_time_limit(120s)
  tab = blank_sheet()
  tab.click("Red ink")
  tab.click("Bold nib")
  draw_the_rings(tab)
  press(tab, "[", 2)
  expect percent_in(tab) == "80%" and tally_in(tab) == ["3", "0"]
  expect are_round(boxes_in(tab, ".guesses"), rings(12, 2500.0, 240.0), swell: 27.6)

  shown = paths_in(tab, ".guesses")
  drag(tab, [vec(2500.0, 1880.0)])
  expect paths_in(tab, ".ink")[3..] == shown[..1] and tally_in(tab) == ["3", "1"]
  expect tab.count(css(".ink > .guessed[stroke-width='23'][style*='200, 64, 42']")) == 1
}

test "the size stops at 150% and 50%, and neither the ink nor what undo does is changed"
    with test_tabs {
  set_time_limit(120s)
  tab = with_the_rings()
  (ink, first) = (paths_in(tab, ".ink"), paths_in(tab, ".guesses"))
  press(tab, "]", 7)
  expect percent_in(tab) == "150%" and shows(tab, rings(12, 2500.0, 450.0))
  expect tab.is_disabled("Larger") and not tab.is_disabled("Smaller")
  press(tab, "[", 12)
  expect percent_in(tab) == "50%" and shows(tab, rings(12, 2500.0, 150.0))
  press(tab, "]", 5)
  expect paths_in(tab, ".guesses") == first and paths_in(tab, ".ink") == ink
  tab.press("ctrl+z")
  expect paths_in(tab, ".ink") == ink[..2]
}

test "the size carries on to the next dozen, and comes back with an undo" with test_tabs {
  set_time_limit(120s)
  tab = with_the_rings()
  press(tab, "[", 2)
  shown = paths_in(tab, ".guesses")
  expect shows(tab, rings(12, 2500.0, 240.0))
  tab.press("a")
  ink = paths_in(tab, ".ink")
  expect ink[3..] == shown and shows(tab, rings(7, 8500.0, 240.0))
  tab.press("]")
  expect paths_in(tab, ".ink") == ink and shows(tab, rings(7, 8500.0, 270.0))

  tab.press("ctrl+z")
  expect paths_in(tab, ".guesses") == shown and percent_in(tab) == "80%"
  tab.press("]")
  tab.press("ctrl+shift+z")
  expect paths_in(tab, ".ink") == ink
}

test "drawing, erasing and Escape each go back to 100%" with test_tabs {
  set_time_limit(120s)
  tab = with_the_rings()
  press(tab, "[", 2)
  if each(false, true) {
    tab.press("escape")
    press(tab, "[", 2)
    expect percent_in(tab) == "100%" and tab.is_disabled("Smaller") and tab.is_disabled("Larger")
  }

  drag(tab, circle(2500.0))
  expect percent_in(tab) == "100%" and shows(tab, rings(12, 3000.0, 300.0))

  tab.press("]")
  tab.press("e")
  drag(tab, [vec(2500.0, 1850.0)])
  expect percent_in(tab) == "100%" and shows(tab, rings(12, 2500.0, 300.0))
}

test "a brick of four strokes is resized and inked whole" with test_tabs {
  set_time_limit(120s)
  tab = blank_sheet()
  draw(tab, drawn_at(brick_with_ends_last(), level(3, 1400.0, 1200.0, 600.0)))
  press(tab, "[", 5)
  half = figures.halved(brick_with_ends_last())
  expect shows(tab, drawn_at(half, level(12, 3200.0, 1200.0, 600.0)))

  shown = paths_in(tab, ".guesses")
  drag(tab, [vec(3200.0, 1150.0)])
  expect paths_in(tab, ".ink")[12..] == shown[..4] and tally_in(tab) == ["12", "4"]
}

test "a fill is resized in its places, until it's asked for again" with test_tabs {
  set_time_limit(120s)
  tab = blank_sheet()
  draw(tab, [the_box()])
  for strokes in [five_bricks()[..3], five_bricks()[3..]] { draw_afresh(tab, strokes) }

  places = wall().filter(at => not walls.five_downward().has(at))
  tab.press("f")
  press(tab, "[", 2)
  expect shows(tab, marks(:brick, 400.0, places))
  tab.press("f")
  expect percent_in(tab) == "100%" and shows(tab, marks(:brick, 500.0, places))

  press(tab, "[", 2)
  drag(tab, [vec(4400.0, 2320.0)])
  expect are_round(boxes_in(tab, ".ink")[6..], marks(:brick, 400.0, [vec(4400.0, 2400.0)]))
  expect shows(tab, marks(:brick, 400.0, places.filter(at => at != vec(4400.0, 2400.0))))
  shown = paths_in(tab, ".guesses")
  tab.press("a")
  expect paths_in(tab, ".ink")[7..] == shown and tally_in(tab) == ["6", "48"]
}

test "on a phone, both buttons and the percentage can be seen, and a finger works them"
    with test_tabs {
  set_time_limit(120s)
  width = each(320, 390)
  tab = blank_sheet_on_a_phone(width: width)
  sheet = tab.bounding_box(css("#paper"))
  for x in [1000.0, 1500.0, 2000.0] { drag_a_finger(tab, circle(x)) }

  first = boxes_in(tab, ".guesses")
  expect tab.is_visible("Smaller") and tab.is_visible("Larger") and tab.is_visible("100%")
  expect ["html", ".toolbar", ".sizes"].all(part => not tab.overflows_horizontally(css(part)))
  tab.tap("Smaller")
  tab.tap("Smaller")
  expect percent_in(tab) == "80%"
  tab.tap("Larger")
  expect percent_in(tab) == "90%" and tab.bounding_box(css("#paper")) == sheet

  // On so small a screen the pen's smoothing takes a little off the rings that were drawn, and most
  // off their height.
  across = first[0].1.x - first[0].0.x - 16.2
  expect shows(tab, rings(12, 2500.0, 0.9 * across))
  if width == 390 {
    expect boxes_in(tab, ".guesses").all(((low, high)) => (high.x - low.x).is_near(270.0, 15.0))
  }
}

test "a sweep inks larger guesses as they were shown, and a key during it resizes nothing"
    with test_tabs {
  set_time_limit(120s)
  tab = with_the_rings()
  press(tab, "]", 2)
  shown = paths_in(tab, ".guesses")
  put_down(tab, straight(2400.0, 2000.0, 3500.0, 2000.0))
  press(tab, "[", 3)
  tab.pointer_up()
  expect percent_in(tab) == "120%" and paths_in(tab, ".ink")[3..] == shown[..3]
}

test "a second finger on Smaller ends a sweep, so that it can't ink what it didn't show"
    with test_tabs {
  set_time_limit(120s)
  tab = with_the_rings()
  tab.finger_down(css("#paper"), 2400.0, 2000.0)
  tab.finger_move(css("#paper"), 3500.0, 2000.0)
  tab.click("Smaller")
  tab.finger_up()
  expect percent_in(tab) == "90%" and tally_in(tab) == ["3", "0"]
}

test "the page says when guesses have no room, and they can be brought back" with test_tabs {
  set_time_limit(120s)
  tab = blank_sheet()
  drag(tab, straight(4000.0, 2190.0, 4000.0, 4000.0))
  draw_the_rings(tab)
  press(tab, "]", 4)
  expect tab.texts(css(".prompt p"))
    == ["3 guesses with room at this size. Drag along them to accept, or keep drawing."]
  tab.press("a")
  expect tab.texts(css(".prompt p")) == ["No guess has room at this size. Try Smaller."]
  expect percent_in(tab) == "140%"
  for _ in 0..3 { tab.click("Smaller") }
  expect shows(tab, rings(12, 4000.0, 330.0))
}

test "the keys still work once the button that has the focus can go no further" with test_tabs {
  set_time_limit(120s)
  tab = with_the_rings()
  for _ in 0..5 { tab.click("Smaller") }
  tab.press("]")
  expect percent_in(tab) == "60%"
}

test "a key with nothing to resize doesn't stop Show me" with test_tabs {
  tab = test_tabs.open_tab("/")
  tab.click("Show me")
  wait(300ms)
  tab.press("[")
  wait(5s)
  expect tab.count(css(".guesses > .mark")) == 12 and percent_in(tab) == "100%"
}
