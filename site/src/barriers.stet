// What a fill can't cross: the outlines, and a plug in each opening that's too narrow.
import ./curves { Vec, vec }
import ./fill
import ./geometry { Bounds, Point, segments_meet, sheet_height, sheet_width }
import ./offer
import ./stroke { Stroke }
import ./swatch { Swatch }

pub const narrowest_opening = 120

// The barriers are filed by the square cells that they may pass through.
pub const cell_size = 80
pub const columns = sheet_width / cell_size + 1
pub const rows = sheet_height / cell_size + 1

// Telling whether a hand-drawn mark is in a row is slow, so it stays doubtful until that matters.
pub type Passage = open | doubtful | closed

// A segment of a stroke, or a plug from one stroke to another. It counts if both are outlines.
data Barrier { from: Point, to: Point, first: Int, second: Int }

type Outlines { ink: List<Stroke>, swatch: Swatch, passages: List<Passage> }
  claim @swatch.is_from(@ink)

fn Outlines.new(ink: [Stroke], found: Swatch) -> Outlines {
  proved require found.is_from(ink)

  passages = List.filled_by(ink.size, i => {
    is_earlier = i < found.drawn - found.run.strokes.size
    if is_earlier and ink[i].is_by_hand() and offer.resembles(ink[i], found.run.latest()) {
      Passage.doubtful
    } else if fill.is_outline(ink, i, found) {
      :closed
    } else {
      :open
    }
  })

  Outlines { ink, swatch: found, passages }
}

fn Outlines.has(edit self, index: Int) -> Bool {
  if @passages[index] == :doubtful {
    @passages[index] = if fill.is_outline(@ink, index, @swatch) { :closed } else { :open }
  }

  @passages[index] == :closed
}

pub type Barriers { outlines: Outlines, all: List<Barrier>, cells: List<List<Int>> }

// The cells that have any of the sheet that's within `margin` of the box round two points.
fn cells_round(from: Point, to: Point, margin: Int) -> Bounds {
  Bounds {
    left: max(min(from.x, to.x) - margin, 0) / cell_size,
    top: max(min(from.y, to.y) - margin, 0) / cell_size,
    right: min((max(from.x, to.x) + margin) / cell_size, columns - 1),
    bottom: min((max(from.y, to.y) + margin) / cell_size, rows - 1),
  }
}

fn Barriers.add(edit self, barrier: Barrier) {
  cells = cells_round(barrier.from, barrier.to, 0)
  for row in cells.top..=cells.bottom {
    for column in cells.left..=cells.right { @cells[row * columns + column].push(@all.size) }
  }

  @all.push(barrier)
}

fn spot_of(point: Point) -> Vec { vec(F64(point.x), F64(point.y)) }

// A point of a stroke, with the ways from it to the points before and after. At an end, one is
// zero.
data Corner { at: Vec, back: Vec, on: Vec }

fn corner_after(segments: [Barrier], index: Int, is_end: Bool) -> Corner {
  segment = segments[index]
  (near, far) = if is_end { (segment.to, segment.from) } else { (segment.from, segment.to) }
  other = segments.get(if is_end { index + 1 } else { index - 1 })
  beyond = match other {
    some(next) if next.first == segment.first => if is_end { next.to } else { next.from }
    else => near
  }

  Corner {
    at: spot_of(near),
    back: spot_of(far) - spot_of(near),
    on: spot_of(beyond) - spot_of(near),
  }
}

// Whether the stroke comes no nearer to the point on either side of here.
fn Corner.faces(self, point: Vec) -> Bool {
  @back.dot(point - @at) <= 0.0 and @on.dot(point - @at) <= 0.0
}

// The plug from a corner to this segment, if that's the narrowest part of a narrow opening. So a
// nook, where two lines meet, has none.
fn plug_between(corner: Corner, segments: [Barrier], index: Int) -> Vec? {
  (from, to) = (spot_of(segments[index].from), spot_of(segments[index].to))
  share =
    ((corner.at - from).dot(to - from) / max((to - from).length_squared(), 1.0)).clamp(0.0, 1.0)
  nearest = from.mix(to, share)
  width = (nearest - corner.at).length_squared()
  is_plug = 0.0 < width < F64(narrowest_opening * narrowest_opening)
    and corner.faces(nearest)
    and (0.0 < share < 1.0 or corner_after(segments, index, share == 1.0).faces(corner.at))

  // It goes a little too far, so that rounding can't leave a crack.
  if is_plug { nearest + (nearest - corner.at) * (1.5 / width.sqrt()) } else { none }
}

// The plugs from a corner of this stroke to other strokes, to itself and to the edges of the sheet.
fn Barriers.plugs_from(self, corner: Corner, first: Int) -> List<Barrier> {
  from = Point.nearest(corner.at.x, corner.at.y)
  var plugs = List<Barrier>()
  cells = cells_round(from, from, narrowest_opening)
  for row in cells.top..=cells.bottom {
    for column in cells.left..=cells.right {
      for index in @cells[row * columns + column] {
        to = plug_between(corner, @all, index) else continue
        plug = Barrier { from, to: Point.nearest(to.x, to.y), first, second: @all[index].first }
        if not plugs.has(plug) { plugs.push(plug) }
      }
    }
  }

  edges = [
    Point { ..from, x: 0 },
    Point { ..from, x: sheet_width },
    Point { ..from, y: 0 },
    Point { ..from, y: sheet_height },
  ]

  for to in edges {
    is_narrow = (to.x - from.x).abs() + (to.y - from.y).abs() < narrowest_opening
    if is_narrow and corner.faces(spot_of(to)) {
      plugs.push(Barrier { from, to, first, second: first })
    }
  }

  plugs
}

pub fn Barriers.new(ink: [Stroke], found: Swatch) -> Barriers {
  proved require found.is_from(ink)

  var barriers = Barriers {
    outlines: Outlines(ink, found),
    all: [],
    cells: List.filled(rows * columns, []),
  }

  for index, stroke in ink {
    if barriers.outlines.passages[index] == :open { continue }

    // A point that's repeated would hide which way the stroke goes on, unless that's all there is.
    (points, before) = (stroke.line.points, barriers.all.size)
    for i in 1..points.size {
      if points[i - 1] != points[i] or (i == points.size - 1 and barriers.all.size == before) {
        barriers.add(Barrier { from: points[i - 1], to: points[i], first: index, second: index })
      }
    }
  }

  var plugs = List<Barrier>()
  for i, segment in barriers.all {
    plugs.append(barriers.plugs_from(corner_after(barriers.all, i, false), segment.first))
    if barriers.all.get(i + 1)?.first != segment.first {
      plugs.append(barriers.plugs_from(corner_after(barriers.all, i, true), segment.first))
    }
  }

  for plug in plugs { barriers.add(plug) }
  barriers
}

fn Barriers.met_by(self, from: Point, to: Point) -> List<Barrier> {
  var met = List<Barrier>()
  cells = cells_round(from, to, 0)
  for row in cells.top..=cells.bottom {
    for column in cells.left..=cells.right {
      for index in @cells[row * columns + column] {
        if segments_meet(from, to, @all[index].from, @all[index].to) { met.push(@all[index]) }
      }
    }
  }

  met
}

// What's known so far of the straight way between two points.
pub fn Barriers.passage(self, from: Point, to: Point) -> Passage {
  var known = Passage.open
  for barrier in @met_by(from, to) {
    ends = [@outlines.passages[barrier.first], @outlines.passages[barrier.second]]
    if ends.has(:open) { continue }
    if not ends.has(:doubtful) { return :closed }
    known = :doubtful
  }

  known
}

// Settles any doubt about it.
pub fn Barriers.let_through(edit self, from: Point, to: Point) -> Bool {
  for barrier in @met_by(from, to) {
    if @outlines.has(barrier.first) and @outlines.has(barrier.second) { return false }
  }

  true
}
