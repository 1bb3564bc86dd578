import ./doodles { Doodle, shaky }

test "a mark is similar to itself moved, turned, enlarged or drawn backward" {
  doodle = each(Doodle.all)
  other = doodle.at(900.0, 40.0, size: 500.0, degrees: each(0.0, 70.0, 180.0))
  expect are_similar(Shape(doodle.at(0.0, 0.0)), Shape(other))
  expect are_similar(Shape(doodle.at(0.0, 0.0)), Shape(other.reversed()))
}

test "a shaky hand still draws the same mark" (doodle: Doodle, first: u16, second: u16) {
  mark = doodle.at(0.0, 0.0)
  expect are_similar(Shape(shaky(mark, first)), Shape(shaky(mark, second)))
}

test "different marks aren't similar" {
  kinds = [Doodle.scale, Doodle.dash, Doodle.ring, Doodle.zigzag, Doodle.dot]
  (a, b) = (each(kinds), each(kinds))
  expect are_similar(Shape(a.at(0.0, 0.0)), Shape(b.at(0.0, 0.0))) == (a == b)
}

test "a zigzag's second try doesn't make it like another mark, or one with more legs" (
  first: u16,
  second: u16,
) {
  zigzag = Shape(shaky(Doodle.zigzag.at(0.0, 0.0), first))
  six_legs = List.filled_by(7, i => vec(50.0 * F64(i), 240.0 * F64(i % 2)))
  others = [Doodle.scale, :dash, :ring, :brick, :vee].map(kind => kind.at(0.0, 0.0)) + [six_legs]
  for other in others.map(curve => Shape(shaky(curve, second))) {
    expect not are_similar(zigzag, other) and not are_similar(other, zigzag)
  }
}

test "a long line isn't a stitch" {
  stitch = Shape(Doodle.dash.at(0.0, 0.0))
  expect not are_similar(stitch, Shape(Doodle.dash.at(0.0, 0.0, size: 900.0)))
}

test "marks are alike only up to two and a half times the size" {
  (size, is_alike) = each((740.0, true), (760.0, false))
  (small, large) = (Shape(Doodle.vee.at(0.0, 0.0)), Shape(Doodle.vee.at(0.0, 0.0, size: size)))
  expect are_similar(small, large) == is_alike and are_similar(large, small) == is_alike
}

// It's about one in a hundred, so a wider limit of likeness shows here.
test "a shaky scale is seldom taken for a shaky dash" {
  (scale, dash) = (Doodle.scale.at(0.0, 0.0), Doodle.dash.at(0.0, 0.0))
  confused = List
    .filled_by(1000, i => i)
    .count(i => are_similar(Shape(shaky(scale, i)), Shape(shaky(dash, 1000 + i))))
  expect confused <= 20
}

test "the fit finds the smallest turn" {
  dash = Shape(Doodle.dash.at(0.0, 0.0))
  expect fit(dash, Shape(Doodle.dash.at(0.0, 0.0, degrees: 160.0))).turn
    .to_degrees()
    .is_near(-20.0, 0.1)

  ring = Shape(Doodle.ring.at(0.0, 0.0))
  expect fit(ring, Shape(Doodle.ring.at(0.0, 0.0, degrees: 90.0))).turn.is_near(0.0, 0.01)
}
