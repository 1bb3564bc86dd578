// What a fill can't cross: the outlines, and a plug in each opening that's too narrow.
import ./fill
import ./geometry { Bounds, Point, segments_meet, sheet_height, sheet_width }
import ./offer
import ./stroke { Stroke }
import ./swatch { Swatch }

const narrowest_opening = 120

// The barriers are filed by the square cells that they may pass through.
pub const cell_size = 80
pub const columns = sheet_width / cell_size + 1
pub const rows = sheet_height / cell_size + 1

// The top left corner of a cell.
pub fn point_of(cell: Int) -> Point {
  Point { x: cell % columns * cell_size, y: cell / columns * cell_size }
}

// Telling whether a hand-drawn mark is in a row is slow, so it stays doubtful until that matters.
pub type Passage = open | doubtful | closed

// A segment of a stroke, or a plug from one stroke to another. It counts if both are outlines.
data Barrier { from: Point, to: Point, first: Int, second: Int }

type Outlines { ink: List<Stroke>, swatch: Swatch, passages: List<Passage> }
  claim @swatch.is_from(@ink)

fn Outlines.new(ink: [Stroke], found: Swatch) -> Outlines {
  proved require found.is_from(ink)

  // Where the run has holes this stops short of `Run.ink_before`, so a few more strokes are judged
  // at once. That's always safe, since doubt only puts a judgment off.
  doubted_up_to = found.drawn - found.run.strokes.size
  passages = List.filled_by(ink.size, i => {
    if i < doubted_up_to and ink[i].is_by_hand() and offer.resembles(ink[i], found.run.latest()) {
      Passage.doubtful
    } else if fill.is_outline(ink, i, found) {
      :closed
    } else {
      :open
    }
  })

  Outlines { ink, swatch: found, passages }
}

fn Outlines.has(edit self, index: Int) -> Bool {
  if @passages[index] == :doubtful {
    @passages[index] = if fill.is_outline(@ink, index, @swatch) { :closed } else { :open }
  }

  @passages[index] == :closed
}

// Finding plugs is slow among many strokes, so a cell is only searched when something comes near
// it.
data Cell { segments: List<Int> = [], plugs: List<Barrier> = [], is_searched: Bool = false }

pub type Barriers { outlines: Outlines, segments: List<Barrier>, cells: List<Cell> }

// The cells that have any of the sheet that's within `margin` of the box round two points.
fn cells_round(from: Point, to: Point, margin: Int) -> List<Int> {
  (left, top) = (max(min(from.x, to.x) - margin, 0), max(min(from.y, to.y) - margin, 0))
  right = min(max(from.x, to.x) + margin, sheet_width)
  bottom = min(max(from.y, to.y) + margin, sheet_height)
  var cells = List<Int>()
  for row in top / cell_size..=bottom / cell_size {
    for column in left / cell_size..=right / cell_size { cells.push(row * columns + column) }
  }

  cells
}

pub fn Barriers.new(ink: [Stroke], found: Swatch) -> Barriers {
  proved require found.is_from(ink)

  outlines = Outlines(ink, found)
  var segments = List<Barrier>(), cells = List.filled_by(rows * columns, _ => Cell {})
  for index, stroke in ink {
    if outlines.passages[index] == :open { continue }

    // A point that's repeated would hide which way the stroke goes on, unless that's all there is.
    (points, before) = (stroke.line.points, segments.size)
    for i in 1..points.size {
      if points[i - 1] == points[i] and (i < points.size - 1 or segments.size > before) { continue }
      for cell in cells_round(points[i - 1], points[i], 0) {
        cells[cell].segments.push(segments.size)
      }

      segments.push(Barrier { from: points[i - 1], to: points[i], first: index, second: index })
    }
  }

  Barriers { outlines, segments, cells }
}

// A point of a stroke, with those on each side of it. At an end, one of them is the point itself.
data Corner { at: Point, near: Point, far: Point }

fn corner_of(segments: [Barrier], index: Int, is_end: Bool) -> Corner {
  segment = segments[index]
  (at, near) = if is_end { (segment.to, segment.from) } else { (segment.from, segment.to) }
  far = match segments.get(if is_end { index + 1 } else { index - 1 }) {
    some(next) if next.first == segment.first => if is_end { next.to } else { next.from }
    else => at
  }

  Corner { at, near, far }
}

// Whether the stroke goes no further this way on either side of here.
fn Corner.faces(self, x: F64, y: F64) -> Bool {
  F64(@near.x - @at.x) * x + F64(@near.y - @at.y) * y <= 0.0
    and F64(@far.x - @at.x) * x + F64(@far.y - @at.y) * y <= 0.0
}

// Whether it may face some of this cell. It faces none of one that's all ahead or all behind.
fn Corner.may_face(self, cell: Int) -> Bool {
  low = point_of(cell)
  [@near, @far].all(next => {
    (x, y) = (next.x - @at.x, next.y - @at.y)
    (low.x - @at.x) * x + (low.y - @at.y) * y + cell_size * (min(x, 0) + min(y, 0)) <= 0
  })
}

// Where a plug from the corner ends on this segment, if that's the narrowest part of a narrow
// opening. So a nook, where two lines meet, has none.
fn plug_end(corner: Corner, segments: [Barrier], index: Int) -> Point? {
  (from, to) = (segments[index].from, segments[index].to)
  (step_x, step_y) = (F64(to.x - from.x), F64(to.y - from.y))
  (from_x, from_y) = (F64(from.x - corner.at.x), F64(from.y - corner.at.y))
  along = -(from_x * step_x + from_y * step_y) / max(step_x * step_x + step_y * step_y, 1.0)
  share = if along < 0.0 { 0.0 } else if along > 1.0 { 1.0 } else { along }
  (x, y) = (from_x + step_x * share, from_y + step_y * share)
  square = x * x + y * y
  is_plug = 0.0 < square < F64(narrowest_opening * narrowest_opening)
    and corner.faces(x, y)
    and (0.0 < share < 1.0 or corner_of(segments, index, share == 1.0).faces(-x, -y))
  if not is_plug { return none }

  // It goes a little too far, so that rounding can't leave a crack.
  stretch = 1.0 + 1.5 / square.sqrt()
  Point.nearest(F64(corner.at.x) + x * stretch, F64(corner.at.y) + y * stretch)
}

// The plugs from a corner of a stroke to these segments, and to the edges of the sheet.
fn plugs_from(corner: Corner, first: Int, segments: [Barrier], near: [Int]) -> List<Barrier> {
  from = corner.at
  var plugs = List<Barrier>()
  for index in near {
    to = plug_end(corner, segments, index) else continue
    plugs.push(Barrier { from, to, first, second: segments[index].first })
  }

  edges = [
    Point { ..from, x: 0 },
    Point { ..from, x: sheet_width },
    Point { ..from, y: 0 },
    Point { ..from, y: sheet_height },
  ]

  for to in edges {
    (x, y) = (to.x - from.x, to.y - from.y)
    if x.abs() + y.abs() < narrowest_opening and corner.faces(F64(x), F64(y)) {
      plugs.push(Barrier { from, to, first, second: first })
    }
  }

  plugs
}

// The plugs from each corner that's in this cell.
fn Barriers.plugs_in(self, cell: Int) -> List<Barrier> {
  low = point_of(cell)
  high = Point { x: low.x + cell_size - 1, y: low.y + cell_size - 1 }
  var plugs = List<Barrier>()
  for index in @cells[cell].segments {
    stroke = @segments[index].first
    for is_end in [false, true] {
      if is_end and @segments.get(index + 1)?.first == stroke { continue }
      corner = corner_of(@segments, index, is_end)
      if not Bounds.between(low, high).has(corner.at) { continue }

      var near = List<Int>()
      for other in cells_round(corner.at, corner.at, narrowest_opening) {
        if corner.may_face(other) { near.extend(@cells[other].segments) }
      }

      plugs.append(plugs_from(corner, stroke, @segments, near))
    }
  }

  plugs
}

// Finds any plug that could be in the way between two points.
fn Barriers.search_round(edit self, from: Point, to: Point) {
  for cell in cells_round(from, to, narrowest_opening + 2) {
    if @cells[cell].is_searched or @cells[cell].segments.is_empty() { continue }

    @cells[cell].is_searched = true
    for plug in @plugs_in(cell) {
      for other in cells_round(plug.from, plug.to, 0) { @cells[other].plugs.push(plug) }
    }
  }
}

fn Barriers.met_by(self, from: Point, to: Point) -> List<Barrier> {
  var met = List<Barrier>()
  for cell in cells_round(from, to, 0) {
    for index in @cells[cell].segments {
      segment = @segments[index]
      if segments_meet(from, to, segment.from, segment.to) { met.push(segment) }
    }

    for plug in @cells[cell].plugs {
      if segments_meet(from, to, plug.from, plug.to) { met.push(plug) }
    }
  }

  met
}

// What's known so far of the straight way between two points. There may yet be a plug in it.
pub fn Barriers.passage(self, from: Point, to: Point) -> Passage {
  var known = Passage.open
  for barrier in @met_by(from, to) {
    ends = [@outlines.passages[barrier.first], @outlines.passages[barrier.second]]
    if ends.has(:open) { continue }
    if not ends.has(:doubtful) { return :closed }
    known = :doubtful
  }

  known
}

// Whether it's open, whatever the doubtful strokes turn out to be.
pub fn Barriers.is_plainly_open(edit self, from: Point, to: Point) -> Bool {
  if @passage(from, to) != :open { return false }

  @search_round(from, to)
  @passage(from, to) == :open
}

// Whether the way through these points is open, with any doubt settled. What's quickest to tell is
// asked first.
pub fn Barriers.let_through(edit self, points: [Point]) -> Bool {
  for i in 1..points.size {
    if @passage(points[i - 1], points[i]) == :closed { return false }
  }

  for i in 1..points.size {
    @search_round(points[i - 1], points[i])
    for barrier in @met_by(points[i - 1], points[i]) {
      if @outlines.passages[barrier.second] == :open { continue }
      if @outlines.has(barrier.first) and @outlines.has(barrier.second) { return false }
    }
  }

  true
}
