// What it means for two segments to meet, and why geometry.stet's test for that is right. Nothing
// here runs.
import ./geometry { Point }

// A place on each of two segments: `first` and `second` out of `parts` of the way along them. The
// ends are on the grid, so segments that meet at all do so at such a fraction.
spec data Places { first: Int, second: Int, parts: Int }

spec fn coincide(places: Places, a: Point, b: Point, c: Point, d: Point) -> Bool {
  Places { first, second, parts } = places
  parts > 0
    and 0 <= first <= parts
    and 0 <= second <= parts
    and a.x * parts + (b.x - a.x) * first == c.x * parts + (d.x - c.x) * second
    and a.y * parts + (b.y - a.y) * first == c.y * parts + (d.y - c.y) * second
}

pub spec fn share_a_point(a: Point, b: Point, c: Point, d: Point) -> Bool {
  opaque
  any places: Places { coincide(places, a, b, c, d) }
}

// The rest is the proof.

spec fn turn(a: Point, b: Point, point: Point) -> Int {
  (b.x - a.x) * (point.y - a.y) - (b.y - a.y) * (point.x - a.x)
}

spec fn straddle(first: Int, second: Int) -> Bool { min(first, second) <= 0 <= max(first, second) }

spec fn overlap(a: Int, b: Int, c: Int, d: Int) -> Bool {
  min(a, b) <= max(c, d) and min(c, d) <= max(a, b)
}

// The segments' boxes overlap, and neither lies wholly to one side of the other.
spec fn interlock(a: Point, b: Point, c: Point, d: Point) -> Bool {
  overlap(a.x, b.x, c.x, d.x)
    and overlap(a.y, b.y, c.y, d.y)
    and straddle(turn(a, b, c), turn(a, b, d))
    and straddle(turn(c, d, a), turn(c, d, b))
}

pub proof fn sides_decide(a: Point, b: Point, c: Point, d: Point) {
  claim share_a_point(a, b, c, d) == interlock(a, b, c, d)

  prove every places: Places {
    if coincide(places, a, b, c, d) { interlock(a, b, c, d) }
  } by {
    meeting_interlocks(places, a, b, c, d)
  }

  if interlock(a, b, c, d) {
    if turn(a, b, c) == turn(a, b, d) { in_line_meet(a, b, c, d) } else { slanted_meet(a, b, c, d) }
  }
}

// A blend of two numbers lies between them, so ranges that share a blend overlap.
proof fn blends_overlap(a: Int, b: Int, c: Int, d: Int, first: Int, second: Int, parts: Int) {
  require parts > 0, 0 <= first <= parts, 0 <= second <= parts
  require a * parts + (b - a) * first == c * parts + (d - c) * second
  claim overlap(a, b, c, d)
}

// The shared point has no turn from the first segment, and its turn is a blend of c's and d's.
proof fn meeting_straddles(places: Places, a: Point, b: Point, c: Point, d: Point) {
  require coincide(places, a, b, c, d)
  claim straddle(turn(a, b, c), turn(a, b, d))

  Places { first, second, parts } = places
  blends_overlap(0, 0, turn(a, b, c), turn(a, b, d), 0, second, parts)
}

proof fn meeting_interlocks(places: Places, a: Point, b: Point, c: Point, d: Point) {
  require coincide(places, a, b, c, d)
  claim interlock(a, b, c, d)

  Places { first, second, parts } = places
  blends_overlap(a.x, b.x, c.x, d.x, first, second, parts)
  blends_overlap(a.y, b.y, c.y, d.y, first, second, parts)

  // Each segment straddles the other.
  meeting_straddles(places, a, b, c, d)
  meeting_straddles(Places { first: second, second: first, parts }, c, d, a, b)
}

proof fn meet_at(places: Places, a: Point, b: Point, c: Point, d: Point) {
  require coincide(places, a, b, c, d)
  claim share_a_point(a, b, c, d) and share_a_point(c, d, a, b)

  prove coincide(Places { ..places, first: places.second, second: places.first }, c, d, a, b)
}

// Cramer's rule gives the place where segments that aren't parallel cross.
proof fn slanted_meet(a: Point, b: Point, c: Point, d: Point) {
  require interlock(a, b, c, d), turn(a, b, c) != turn(a, b, d)
  claim share_a_point(a, b, c, d)

  (first, second, parts) = (turn(c, d, a), -turn(a, b, c), turn(a, b, d) - turn(a, b, c))
  prove turn(c, d, a) - turn(c, d, b) == parts
  if parts > 0 {
    meet_at(Places { first, second, parts }, a, b, c, d)
  } else {
    meet_at(Places { first: -first, second: -second, parts: -parts }, a, b, c, d)
  }
}

// Whether a point that's in line with a segment is on it.
spec fn is_within(point: Point, a: Point, b: Point) -> Bool {
  point == a
    or (a.x != b.x and min(a.x, b.x) <= point.x <= max(a.x, b.x))
    or (a.y != b.y and min(a.y, b.y) <= point.y <= max(a.y, b.y))
}

proof fn end_meets(a: Point, b: Point, c: Point, d: Point, end: Point) {
  require end == c or end == d, turn(a, b, end) == 0, is_within(end, a, b)
  claim share_a_point(a, b, c, d) and share_a_point(c, d, a, b)

  (first, parts) = if end == a {
    (0, 1)
  } else if a.x != b.x and min(a.x, b.x) <= end.x <= max(a.x, b.x) {
    ((end.x - a.x).abs(), (b.x - a.x).abs())
  } else {
    ((end.y - a.y).abs(), (b.y - a.y).abs())
  }

  // The end is that far along in both directions.
  prove (b.x - a.x) * first == (end.x - a.x) * parts, (b.y - a.y) * first == (end.y - a.y) * parts
  if end == c {
    meet_at(Places { first, second: 0, parts }, a, b, c, d)
  } else {
    meet_at(Places { first, second: parts, parts }, a, b, c, d)
  }
}

// Parallel segments that interlock are in line, and an end of one is on the other.
proof fn in_line_meet(a: Point, b: Point, c: Point, d: Point) {
  require interlock(a, b, c, d), turn(a, b, c) == turn(a, b, d)
  claim share_a_point(a, b, c, d)

  prove turn(c, d, a) == turn(c, d, b)
  prove is_within(c, a, b) or is_within(d, a, b) or is_within(a, c, d) or is_within(b, c, d)

  if is_within(c, a, b) { end_meets(a, b, c, d, c) }
  if is_within(d, a, b) { end_meets(a, b, c, d, d) }
  if is_within(a, c, d) { end_meets(c, d, a, b, a) }
  if is_within(b, c, d) { end_meets(c, d, a, b, b) }
}
