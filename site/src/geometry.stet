// Ink lies on a grid of whole numbers, so whether two lines touch has an exact answer.
// A unit is about a tenth of a pixel when the whole sheet shows on a laptop.
import ./crossing

pub const sheet_width = 12_000
pub const sheet_height = 8_000

// This leaves room round the sheet, for a guess that has yet to be found to be off it.
const farthest = 100_000

pub type Coordinate = Int where -farthest <= it <= farthest
pub data Point { x: Coordinate, y: Coordinate }

pub fn Point.nearest(x: F64, y: F64) -> Point {
  Point {
    x: x.round().to_int_clamped(-farthest, farthest),
    y: y.round().to_int_clamped(-farthest, farthest),
  }
}

pub data Bounds { left: Coordinate, top: Coordinate, right: Coordinate, bottom: Coordinate }

pub fn Bounds.has(self, point: Point) -> Bool {
  @left <= point.x <= @right and @top <= point.y <= @bottom
}

pub fn Bounds.is_on_sheet(self) -> Bool {
  @left >= 0 and @top >= 0 and @right <= sheet_width and @bottom <= sheet_height
}

fn Bounds.overlaps(self, other: Bounds) -> Bool {
  @left <= other.right and other.left <= @right and @top <= other.bottom and other.top <= @bottom
}

// Whether this overlaps the box round two points. It's asked so often that the box isn't built.
fn Bounds.overlaps_between(self, a: Point, b: Point) -> Bool {
  (@left <= a.x or @left <= b.x)
    and (a.x <= @right or b.x <= @right)
    and (@top <= a.y or @top <= b.y)
    and (a.y <= @bottom or b.y <= @bottom)
}

pub fn Bounds.between(a: Point, b: Point) -> Bounds {
  Bounds { left: min(a.x, b.x), top: min(a.y, b.y), right: max(a.x, b.x), bottom: max(a.y, b.y) }
}

pub fn Bounds.around(points: [Point]) -> Bounds {
  require points.size > 0
  claim every point in points { result.has(point) }

  var bounds = Bounds.between(points[0], points[0])
  for point in points {
    bounds.left = min(bounds.left, point.x)
    bounds.top = min(bounds.top, point.y)
    bounds.right = max(bounds.right, point.x)
    bounds.bottom = max(bounds.bottom, point.y)
  }

  bounds
}

// The sign says which side of the line through a and b the point is on. It's zero on the line.
fn side(a: Point, b: Point, point: Point) -> Int {
  (b.x - a.x) * (point.y - a.y) - (b.y - a.y) * (point.x - a.x)
}

fn are_on_one_side(first: Int, second: Int) -> Bool {
  (first > 0 and second > 0) or (first < 0 and second < 0)
}

// Whether the segment from a to b has any point in common with the one from c to d.
pub fn segments_meet(a: Point, b: Point, c: Point, d: Point) -> Bool {
  claim result == crossing.share_a_point(a, b, c, d)

  proof crossing.sides_decide(a, b, c, d)
  Bounds.between(a, b).overlaps_between(c, d)
    and not are_on_one_side(side(a, b, c), side(a, b, d))
    and not are_on_one_side(side(c, d, a), side(c, d, b))
}

// Points that are joined by straight segments. A dot is the same point twice.
pub type Line { pub readonly points: List<Point>, pub readonly bounds: Bounds }
  claim @points.size >= 2
  claim every point in @points { @bounds.has(point) }

pub fn Line.new(take points: List<Point>) -> Line {
  require points.size > 0
  claim result.points == if points.size == 1 { points + points } else { points }

  if points.size == 1 { points.push(points[0]) }
  bounds = Bounds.around(points)
  Line { points, bounds }
}

// Whether this line meets the other's segment that begins at its point `at`.
pub fn Line.meets_segment(self, other: Line, at: Int) -> Bool {
  require 0 <= at < other.points.size - 1
  claim result == any i in 0..@points.size - 1 {
    segments_meet(@points[i], @points[i + 1], other.points[at], other.points[at + 1])
  }

  (from, to) = (other.points[at], other.points[at + 1])
  if not @bounds.overlaps_between(from, to) { return false }
  for i in 0..@points.size - 1 {
    if segments_meet(@points[i], @points[i + 1], from, to) { return true }
  }

  false
}

// Whether this line touches the part of the other that runs from its point `from` to its point
// `to`.
pub fn Line.touches_part(self, other: Line, from: Int, to: Int) -> Bool {
  claim result
    == any at in 0..other.points.size - 1 { from <= at < to and @meets_segment(other, at) }

  if not @bounds.overlaps(other.bounds) { return false }
  for at in 0..other.points.size - 1 {
    if from <= at < to and @meets_segment(other, at) { return true }
  }

  false
}

pub fn Line.touches(self, other: Line) -> Bool {
  claim result == any at in 0..other.points.size - 1 { @meets_segment(other, at) }

  @touches_part(other, 0, other.points.size)
}
