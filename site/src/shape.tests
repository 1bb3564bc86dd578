import ./answers
import ./doodles { Doodle, between, shaky }
import ./gesture { Gesture }
import ./paths
import ./saved
import ./stroke { Guess, Pen, Stroke }

test "a mark is similar to itself moved, turned, enlarged or drawn backward" {
  doodle = each(Doodle.all)
  other = doodle.at(900.0, 40.0, size: 500.0, degrees: each(0.0, 70.0, 180.0))
  expect are_similar(Shape(doodle.at(0.0, 0.0)), Shape(other))
  expect are_similar(Shape(doodle.at(0.0, 0.0)), Shape(other.reversed()))
}

test "a shaky hand still draws the same mark" (doodle: Doodle, first: u16, second: u16) {
  mark = doodle.at(0.0, 0.0)
  expect are_similar(Shape(shaky(mark, first)), Shape(shaky(mark, second)))
}

test "different marks aren't similar" {
  kinds = [Doodle.scale, Doodle.dash, Doodle.ring, Doodle.zigzag, Doodle.dot]
  (a, b) = (each(kinds), each(kinds))
  expect are_similar(Shape(a.at(0.0, 0.0)), Shape(b.at(0.0, 0.0))) == (a == b)
}

test "a zigzag's second try doesn't make it like another mark, or one with more legs" (
  first: u16,
  second: u16,
) {
  zigzag = Shape(shaky(Doodle.zigzag.at(0.0, 0.0), first))
  six_legs = List.filled_by(7, i => vec(50.0 * F64(i), 240.0 * F64(i % 2)))
  others = [Doodle.scale, :dash, :ring, :brick, :vee].map(kind => kind.at(0.0, 0.0)) + [six_legs]
  for other in others.map(curve => Shape(shaky(curve, second))) {
    expect not are_similar(zigzag, other) and not are_similar(other, zigzag)
  }
}

test "a long line isn't a stitch" {
  stitch = Shape(Doodle.dash.at(0.0, 0.0))
  expect not are_similar(stitch, Shape(Doodle.dash.at(0.0, 0.0, size: 900.0)))
}

test "marks are alike only up to two and a half times the size" {
  (size, is_alike) = each((740.0, true), (760.0, false))
  (small, large) = (Shape(Doodle.vee.at(0.0, 0.0)), Shape(Doodle.vee.at(0.0, 0.0, size: size)))
  expect are_similar(small, large) == is_alike and are_similar(large, small) == is_alike
}

// It's about one in a hundred, so a wider limit of likeness shows here.
test "a shaky scale is seldom taken for a shaky dash" {
  (scale, dash) = (Doodle.scale.at(0.0, 0.0), Doodle.dash.at(0.0, 0.0))
  confused = List
    .filled_by(1000, i => i)
    .count(i => are_similar(Shape(shaky(scale, i)), Shape(shaky(dash, 1000 + i))))
  expect confused <= 20
}

test "the fit finds the smallest turn" {
  dash = Shape(Doodle.dash.at(0.0, 0.0))
  expect fit(dash, Shape(Doodle.dash.at(0.0, 0.0, degrees: 160.0))).turn
    .to_degrees()
    .is_near(-20.0, 0.1)

  ring = Shape(Doodle.ring.at(0.0, 0.0))
  expect fit(ring, Shape(Doodle.ring.at(0.0, 0.0, degrees: 90.0))).turn.is_near(0.0, 0.01)
}

// A mark that's this many pixels across, at this position in a row.
fn drawn(kind: Doodle, pixels: F64, position: Int, pixel: F64, degrees: F64 = 0.0) -> Stroke {
  x = 1000.0 + F64(position) * (40.0 + 40.0 * pixel)
  trail = kind.at(x, 2000.0, size: pixels * pixel, degrees: degrees)
  var gesture = Gesture(trail[0], 0.0, pixel)
  for point in trail { gesture.move_to(point, []) }
  gesture.stroke(Pen {}, 0.0)
}

fn is_painted_thin(one: Stroke) -> Bool { paths.edging(one) < one.pen.nib.width }

fn reloaded(ink: [Stroke]) -> List<Stroke> {
  var book = saved.Sketchbook {}
  book.sheets["blank"] = saved.pack(ink)
  book.ink_of("blank")
}

test "at any zoom, ten pixels make a line and a tap makes a dot, and each stays so at any size" (
  kind: Doodle,
  shares: [u8; 4],
) {
  (pixel, pixels) = (between(0.7, 14.0, shares[0]), between(10.0, 30.0, shares[1]))
  ink = [0, 1, 2].map(i => drawn(kind, pixels, i, pixel, degrees: between(0.0, 360.0, shares[2])))
  guess = Guess([ink[0].guessed_at(point => point + vec(0.0, 500.0))])
  all = ink + guess.resized(50 + 10 * (Int(shares[3]) % 11)).strokes
  expect all.all(one => is_painted_thin(one) == (kind != :dot))
  expect reloaded(all) == all
  expect answers.guesses(ink).size >= 12
}

test "resizing never turns a line into a dot, or a dot into a line" (kind: Doodle, share: u8) {
  original = Stroke(kind.at(1000.0, 1000.0, size: between(0.0, 120.0, share)), origin: :guessed)
  resized = reloaded(Guess([original]).resized(each(50, 90, 110, 150)).strokes)
  expect is_painted_thin(resized[0]) == is_painted_thin(original)
}

test "at any zoom, three marks bring no guesses unless they're all alike" (shares: [u8; 5]) {
  choices = [Doodle.dash, :ring, :vee, :dot]
  kinds = shares[2..].map(share => choices[Int(share) % choices.size])
  (pixel, pixels) = (between(0.7, 14.0, shares[0]), between(10.0, 30.0, shares[1]))
  ink = [0, 1, 2].map(i => drawn(kinds[i], pixels, i, pixel))
  expect answers.guesses(ink).is_empty() == kinds.any(kind => kind != kinds[0])
}

test "a tap that slips by a few pixels still counts among dots" {
  ink = [drawn(:dot, 0.0, 0, 13.5), drawn(:dash, 5.0, 1, 13.5), drawn(:dot, 0.0, 2, 13.5)]
  expect is_painted_thin(ink[1]) and answers.guesses(reloaded(ink)).size >= 12
}
