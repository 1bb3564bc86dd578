import test_tabs
import ./answers
import ./artist { are_round, blank_sheet, boxes_in, drag, draw, press, shows, tally_in }
import ./curves { Vec, vec }
import ./doodles { between, level }
import ./figures { Figure, brick_with_ends_last, drawn_at, in_any_order }
import ./walls

test "in the middle of a brick, the guesses are the rest of it and then whole ones" {
  bricks = drawn_at(figures.brick_drawn_round(), doodles.level(4, 1400.0, 1200.0, 600.0))
  expect answers.guesses(bricks[..13]).map(guess => guess.strokes.size)[..3] == [3, 4, 4]
}

// Marks of several strokes, with their widths.
fn joined_marks() -> List<(Figure, F64)> {
  vee: Figure = [
    doodles.straight(-150.0, -150.0, 0.0, 150.0),
    doodles.straight(0.0, 150.0, 150.0, -150.0),
  ]
  star = figures.cross() + [doodles.straight(0.0, -180.0, 0.0, 180.0)]
  [(figures.cross(), 300.0), (vee, 300.0), (star, 300.0), (figures.brick_drawn_round(), 500.0)]
}

// Whether the guesses are the rest of the mark at the first place, and then whole marks.
fn go_on_whole(ink: [Stroke], figure: Figure, begun: Int, places: [Vec]) -> Bool {
  row = answers.guesses(ink)
  row.size >= places.size
    and row[1..].all(guess => guess.strokes.size == figure.size)
    and row[0].finishes_a_mark == (begun > 0)
    and List.filled_by(places.size, i => i).all(i => {
      answers.are_strokes(row[i].strokes, drawn_at(figure[if i == 0 { begun } else { 0 }..], [
        places[i],
      ]))
    })
}

test "beginning a mark doesn't change which strokes make the marks, however close or many they are" (
  shares: [u8; 4],
  seed: u16,
) {
  (mark, width) = joined_marks()[shares[0] % 4]
  (figure, count, begun) = (in_any_order(mark, seed), 3 + shares[1] % 15, shares[2] % mark.size)
  places =
    doodles.level(count + 3, 500.0, 2000.0, width + each(0.0, between(0.0, 120.0, shares[3])))
  ink = drawn_at(figure, places)[..count * figure.size + begun]
  expect go_on_whole(ink, figure, begun, places[count..])
}

test "nor does it in a second row, even if the first was left in the middle of a mark" (
  shares: [u8; 5],
  seed: u16,
) {
  (mark, width) = joined_marks()[shares[0] % 4]
  (figure, count, begun) = (in_any_order(mark, seed), 2 + shares[1] % 3, shares[2] % mark.size)
  gap = width + between(20.0, 120.0, shares[3])
  first =
    drawn_at(figure, doodles.level(10, 500.0, 1500.0, gap))[..9 * mark.size + shares[4] % mark.size]
  second =
    drawn_at(figure, doodles.level(count + 1, 500.0, 2000.0, gap))[..count * mark.size + begun]
  sizes = answers.guesses(first + second).map(guess => guess.strokes.size)

  // Two marks and part of a third aren't always enough to find the row beside.
  if sizes.is_empty() and count == 2 and begun > 0 { return }
  expect sizes[0] == mark.size - begun and sizes[1..].all(size => size == mark.size)
}

test "close marks stay whole if the row's first stroke has been erased" {
  (figure, gap) = each(
    (figures.cross(), 330.0),
    (figures.cross(), 300.0),
    (figures.brick_with_ends_last(), 540.0),
  )
  (places, begun) = (doodles.level(7, 500.0, 2000.0, gap), each(0..figure.size))
  ink = drawn_at(figure, places)[1..4 * figure.size + begun]
  expect go_on_whole(ink, figure, begun, places[4..])
}

test "a fill of close marks is the same whether or not the next has been begun" {
  (figure, gap) = each((figures.cross(), 330.0), (figures.brick_with_ends_last(), 540.0))
  places = doodles.level(6, 1400.0, 1300.0, gap) + doodles.level(each(4, 5), 1400.0, 1700.0, gap)
  ink = [walls.the_box()] + drawn_at(figure, places)
  before = answers.middles_of_marks(walls.fill_of(ink[..ink.size - figure.size]))
  after = answers.middles_of_marks(walls.fill_of(ink[..ink.size - each(1..figure.size)]))
  expect answers.are_at_places(after + places[places.size - 1..], before)
}

test "in the middle of a cross that's close to the last, the first guess is just the rest of it"
    with test_tabs {
  set_time_limit(120s)
  (tab, gap) = (blank_sheet(), each(330.0, 300.0))
  crosses = drawn_at(figures.cross(), level(4, 1000.0, 2000.0, gap))
  draw(tab, crosses[..7])
  drag(tab, [vec(1000.0 + 3.0 * gap, 2000.0)])
  expect are_round(boxes_in(tab, ".ink")[7..], crosses[7..])
  tab.press("ctrl+z")
  tab.press("a")
  expect tally_in(tab) == ["7", "23"]
  tab.press("ctrl+z")
  press(tab, "[", 5)
  smaller = drawn_at(figures.halved(figures.cross()), level(11, 1000.0 + 4.0 * gap, 2000.0, gap))
  expect shows(tab, crosses[7..] + smaller)
}

test "in the middle of a brick that's close to the last, the other guesses are whole bricks"
    with test_tabs {
  set_time_limit(120s)
  (tab, drawn) = (blank_sheet(), each(13..=15))
  row = drawn_at(brick_with_ends_last(), level(4, 1400.0, 1200.0, 540.0))
  draw(tab, row[..drawn])
  press(tab, "[", 5)
  smaller = drawn_at(figures.halved(brick_with_ends_last()), level(11, 3560.0, 1200.0, 540.0))
  expect shows(tab, row[drawn..] + smaller)
}
