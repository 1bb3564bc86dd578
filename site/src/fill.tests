import ./curves { Vec, vec }
import ./doodles { bricks, level, straight }
import ./walls { five_bricks }

// A proposal of bricks at these places, with a straight way from each to the next.
fn proposal_of(ink: [Stroke], places: [Vec]) -> Proposal {
  found = swatch.find(ink) else panic("no swatch")
  guesses = bricks(places).map(brick => Guess([brick.guessed_at(point => point)]))
  stops = [found.start()] + guesses.map(guess => guess.strokes[0].line.points[0])
  Proposal {
    swatch: found,
    guesses,
    ways: List.filled_by(guesses.size, i => Line(stops[i..=i + 1])),
  }
}

// The bricks are 500 wide, at x = 2900, 3500, 4100 and so on.
fn bricks_allowed(outline: [Vec]) -> Int {
  ink = [Stroke(outline)] + five_bricks()
  allowed(ink, proposal_of(ink, level(8, 2900.0, 1500.0, 600.0))).size
}

test "no guess touches an outline" {
  expect bricks_allowed(straight(4200.0, 1600.0, 4200.0, 3000.0)) == 2
  expect bricks_allowed(straight(4200.0, 1601.0, 4200.0, 3000.0)) == 8
}

test "no guess is reached by crossing an outline" {
  expect bricks_allowed(straight(4400.0, 0.0, 4400.0, 3000.0)) == 3
}

test "a way has to join the last, come to its guess and stay on the sheet" {
  ink = five_bricks()
  var proposal = proposal_of(ink, level(8, 2900.0, 1500.0, 600.0))
  [from, to] = copy proposal.ways[3].points else panic("not straight")
  elsewhere = Point { x: 5000, y: 5000 }
  proposal.ways[3] =
    each(Line([elsewhere, to]), Line([from, elsewhere]), Line([from, Point { x: 0, y: -1 }, to]))
  expect allowed(ink, proposal).size == 3
}

test "a guess that's on a mark or on another guess is left out, and the rest are kept" {
  ink = five_bricks()
  places = [vec(2900.0, 1500.0), vec(2010.0, 1190.0), vec(2900.0, 1500.0), vec(3500.0, 1500.0)]
  expect allowed(ink, proposal_of(ink, places)).map(guess => guess.center.x) == [2900.0, 3500.0]
}

test "it takes three marks by hand" {
  guessed = five_bricks()[..3].map(brick => brick.guessed_at(point => point))
  proposal = proposal_of(five_bricks(), level(8, 2900.0, 1500.0, 600.0))
  expect allowed(guessed + five_bricks()[3..], proposal).is_empty()
  expect allowed(five_bricks()[..1] + guessed[1..] + five_bricks()[3..], proposal).size == 8
}

test "at most 500 are shown" {
  ink = five_bricks()
  places =
    List.filled_by(40, i => i).flat_map(i => level(15, 1000.0, 2000.0 + 100.0 * F64(i), 600.0))
  expect allowed(ink, proposal_of(ink, places)).size == 500
}

test "a guess that was accepted later is an outline just if it's unlike the marks" {
  (kind, count) = each((doodles.Doodle.brick, 8), (:zigzag, 2))
  ink = five_bricks() + [Stroke(kind.at(4100.0, 1650.0, size: 500.0), origin: :guessed)]
  expect allowed(ink, proposal_of(ink, level(8, 2900.0, 1500.0, 600.0))).size == count
}
