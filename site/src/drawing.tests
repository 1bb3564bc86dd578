import ./desk
import ./doodles { more_scales, nth_scale, position_of }
import ./walls { five_bricks, the_box }

fn offering(count: Int) -> Drawing {
  var drawing = Drawing([])
  for i in 0..3 { drawing.draw(nth_scale(i)) }
  drawing.suggest(more_scales(count))
  drawing
}

fn inked(drawing: Drawing) -> List<Int> { drawing.sheet.ink.map(position_of) }

test "just the chosen guesses are inked, and the offer is topped up to a dozen" {
  var drawing = offering(30)
  drawing.accept([2, 0, 2])
  expect inked(drawing) == [0, 1, 2, 3, 5]
  offered = drawing.offered().map(guess => position_of(guess.strokes[0]))
  expect offered == [4, 6, 7, 8, 9, 10, 11, 12, 13, 14, 15, 16]
}

test "a guess that isn't on offer can't be accepted, and trying leaves no step to undo" {
  var drawing = offering(30)
  drawing.accept([-1, 12, 99])
  expect inked(drawing) == [0, 1, 2]
  drawing.undo()
  expect inked(drawing) == [0, 1]
}

test "each undo takes back one batch, and redo restores it" {
  var drawing = offering(6)
  drawing.accept([0, 1])
  drawing.accept([0, 1, 2])
  drawing.dismiss()
  drawing.undo()
  expect inked(drawing) == [0, 1, 2, 3, 4] and drawing.offered().size == 4
  drawing.undo()
  expect inked(drawing) == [0, 1, 2] and drawing.offered().size == 6
  drawing.redo()
  expect inked(drawing) == [0, 1, 2, 3, 4]
}

test "drawing on inks none of the guesses" {
  var drawing = offering(6)
  drawing.draw(nth_scale(20))
  expect inked(drawing) == [0, 1, 2, 20] and drawing.offered().is_empty()
}

test "erasing takes out just the strokes that it's asked to, and never a printed one" {
  var drawing = Drawing([nth_scale(0, origin: :printed)])
  for i in 1..5 { drawing.draw(nth_scale(i)) }
  drawing.erase([3, 0, 1, 3, 99])
  expect inked(drawing) == [0, 2, 4]
}

test "a fill is offered all at once, isn't topped up, and is no step to undo" {
  var drawing = Drawing([the_box()])
  for brick in five_bricks() { desk.draw_and_guess(edit drawing, brick) }
  before = copy drawing.sheet
  desk.offer_fill(edit drawing)
  expect drawing.offered().size == 48 and drawing.sheet.ink == before.ink

  drawing.accept([47, 20])
  expect drawing.offered().size == 46 and drawing.sheet.ink.size == 8
  drawing.undo()
  expect drawing.offered().size == 48 and drawing.sheet.ink == before.ink
  drawing.undo()
  expect drawing.sheet.ink == before.ink[..5]
}

test "asking for a fill doesn't lose what can be redone" {
  var drawing = Drawing([the_box()] + five_bricks())
  desk.offer_fill(edit drawing)
  drawing.accept([0])
  drawing.undo()
  desk.offer_fill(edit drawing)
  drawing.redo()
  expect drawing.sheet.ink.size == 7 and drawing.offered().size == 47
}
