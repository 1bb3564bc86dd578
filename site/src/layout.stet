// Every place on the sheet where a fill could put a mark. These depend only on the artist's two
// rows, so asking again gives the same ones.
import ./course { Course, Parallels }
import ./curves { Vec, vec }
import ./geometry { sheet_height, sheet_width }
import ./lanes { Lane }
import ./matching { Repeat, keys_of, middles_of }
import ./spacing
import ./stencil { Stamp }
import ./stroke { Guess, Stroke }
import ./swatch { Swatch }
import ./trend

// A stagger that's this near to none or to half a gap was probably meant to be.
const stagger_slip = 40.0

// A little under the most that a gap may be off, since a copy strays too.
const spacing_leeway = spacing.most_leeway - 0.02

// A place for a mark. `lane` is the position of its row in the grid.
pub data Slot { center: Vec, heading: Vec, stamp: Int, lane: Int, turn: Int }

// The line of a row, and the middles of the repeats that the artist's two rows have on it.
data Row { line: List<Vec>, inked: List<Vec> }

// All the places that are on the sheet, row by row, apart from those of the two rows' own marks.
// Each row is `width` wide, and has its middles `aside` to the right of its line.
pub type Grid { pub readonly slots: List<Slot>, rows: List<Row>, aside: F64, width: F64 }

// A lane for each row that has any marks: the artist's own, or these, which are each given with
// their slot's `lane`.
pub fn Grid.lanes(self, others: [(Int, Vec)]) -> List<Lane> {
  var marks = @rows.map(row => row.inked)
  for (lane, middle) in others { marks[lane].push(middle) }

  List.filled_by(@rows.size, i => i).filter(i => not marks[i].is_empty()).map(number => {
    Lane { number, line: @rows[number].line, aside: @aside, width: @width, marks: marks[number] }
  })
}

pub type Layout {
  pub readonly path: Course,
  stamps: List<Stamp>,
  // How many separate things a repeat looks like. Marks that huddle count as one.
  bodies: Int,
  // The artist's row, the one beside it, and the middle of the last repeat that was drawn by hand.
  own: List<Repeat>,
  beside: List<Repeat>,
  anchor: Vec,
  // How far the artist's row is to the right of the course, and of the row beside.
  aside: F64,
  apart: F64,
  // The distance from one repeat to the next, as it was drawn and as it's carried on.
  drawn_stride: F64,
  stride: F64,
  // How far each row is ahead of the one before.
  stagger: F64,
}

fn aside_of(row: [Vec], path: Course) -> F64 {
  curves.mean(row.map(center => curves.aside_of(path.points, center)))
}

fn is_close_to(stride: F64, drawn: F64) -> Bool { stride.is_near(drawn, spacing_leeway * drawn) }

// A long row measures a stride far better than a short one, so each row counts by its length,
// unless it has a spacing of its own.
fn steady_stride(rows: [List<Repeat>], path: Course, drawn: F64) -> F64 {
  var sum = 0.0, weights = 0.0
  for row in rows {
    centers = middles_of(row)
    stride = curves.mean(List.filled_by(row.size - 1, i => {
      (centers[i + 1] - centers[i]).dot(path.heading_at(centers[i].mix(centers[i + 1], 0.5)))
    }))

    if not is_close_to(stride, drawn) or spacing.is_meant_to_change(keys_of(row)) { continue }
    weight = F64(row.size * (row.size * row.size - 1))
    sum += weight * stride
    weights += weight
  }

  if weights > 0.0 { sum / weights } else { drawn }
}

// How far the repeats are ahead of the nearest ones beside them, less any whole strides.
fn stagger_of(middles: [Vec], beside: [Vec], path: Course, stride: F64, marks: Int) -> F64 {
  per_stride = 360.0.to_radians() / stride
  phases = middles.map(middle => {
    other = beside.min_by(one => curves.distance(one, middle).to_int_clamped()) else panic("no row")
    ahead = (middle - other).dot(path.heading_at(middle.mix(other, 0.5)))
    curves.toward(ahead * per_stride) / max(ahead.abs() / stride, 1.0)
  })

  stagger = curves.angle_of(curves.center_of(phases)) / per_stride
  half_gap = stride / F64(2 * marks)
  meant = (stagger / half_gap).round() * half_gap
  if stagger.is_near(meant, min(stagger_slip, half_gap / 3.0)) { meant } else { stagger }
}

pub fn Layout.new(found: Swatch, take path: Course) -> Layout {
  (own, beside) = (middles_of(found.own), middles_of(found.beside))
  middles = middles_of(found.in_run)
  aside = aside_of(own, path)

  // Rows that close in on each other further on are as far apart as where the artist is drawing.
  usual = aside - aside_of(beside, path)
  apart = if usual.is_near(found.apart, 0.4 * found.apart.abs()) { usual } else { found.apart }

  // A spacing that was changing stays as it last was.
  gaps = curves.gaps_of(middles)
  is_changing = trend.of_spacing(found.run, gaps, trend.of_size(found.run)).slope != 0.0
    or [found.in_run, found.beside].all(row => spacing.is_meant_to_change(keys_of(row)))
  drawn = if is_changing { gaps[gaps.size - 1] } else { curves.mean(gaps) }
  stride = if is_changing { drawn } else { steady_stride([found.own, found.beside], path, drawn) }

  stamps = stencil.stamps_of(found, path, apart.abs(), drawn, is_changing)
  bodies = if found.in_run[0].is_one_body() { 1 } else { stamps.size }
  stagger = stagger_of(middles, beside, path, stride, bodies)
  Layout {
    path,
    stamps,
    bodies,
    own: found.own,
    beside: found.beside,
    anchor: middles[middles.size - 1],
    aside,
    apart,
    drawn_stride: drawn,
    stride,
    stagger,
  }
}

fn is_near_sheet(point: Vec, margin: F64) -> Bool {
  -margin <= point.x <= F64(sheet_width) + margin
    and -margin <= point.y <= F64(sheet_height) + margin
}

// The part of a line that's after a place on it, or before it and backward.
fn onward(line: [Vec], place: F64) -> List<Vec> {
  [curves.point_at(line, place)] + line[min(place.to_int_clamped() + 1, line.size)..]
}

fn backward(line: [Vec], place: F64) -> List<Vec> {
  [curves.point_at(line, place)] + line[..place.ceil().to_int_clamped()].reversed()
}

// Points along the line, until it leaves the sheet for good. Each is `gap` from the last as the
// crow flies, so that marks don't bunch up round a corner.
fn paced(line: [Vec], gap: F64) -> List<Vec> {
  end = line.find_last_where(point => is_near_sheet(point, 2.0 * gap + 500.0)) else return []
  var knots = List<Vec>(), last = line[0]
  for i in 1..min(end + 2, line.size) {
    way = (line[i] - line[i - 1]).normalize_or_zero()
    while curves.distance(last, line[i]) >= gap {
      from = last - line[i - 1]
      last =
        line[i - 1] + way * (from.dot(way) + max(gap * gap - from.cross(way).powi(2), 0.0).sqrt())
      knots.push(last)
    }
  }

  knots
}

// A row has a knot for each mark of each repeat. The one at `first` is the middle of its first
// repeat. A loop has a spare knot at each end, which repeats one at the other.
data Knotted { knots: List<Vec>, first: Int, spare: F64 = 0.0 }

// The row along this line that has repeats at these points, and goes on evenly from them both ways.
fn Layout.row_on(self, piece: [Vec], middles: [Vec]) -> Knotted {
  (marks, start) = (@stamps.size, curves.nearest_place(piece, middles[0]))
  is_loop = curves.distance(piece[0], piece[piece.size - 1]) < @stride
  line: List<Vec> = if is_loop {
    onward(piece, start) + backward(piece, start).reversed()
  } else {
    copy piece
  }

  places = List.filled_by(middles.size, i => if i == 0 and is_loop {
    0.0
  } else {
    curves.nearest_place(line, middles[i])
  })

  known = List.filled_by((middles.size - 1) * marks + 1, i => {
    (from, to) = (places[i / marks], places[i.ceil_div(marks)])
    curves.point_at(line, from + (to - from) * F64(i % marks) / F64(marks))
  })

  // Round a loop, the repeats close up or open out a little, so that the last meets the first.
  rest = onward(line, places[places.size - 1])
  if is_loop and rest.size > 1 {
    repeats = (curves.length_of(rest) / @stride).round().to_int_clamped()
    if repeats > 2 and is_close_to(curves.length_of(rest) / F64(repeats), @drawn_stride) {
      even = curves.resample(rest, repeats * marks + 1)
      return Knotted { knots: [even[even.size - 2]] + known + even[1..], first: 1, spare: 1.0 }
    }
  }

  behind = paced(backward(line, places[0]), @stride / F64(marks))
  Knotted {
    knots: behind.reversed() + known + paced(rest, @stride / F64(marks)),
    first: behind.size,
  }
}

// Where a row that the artist hasn't begun has the repeat that's nearest to their last.
fn Layout.first_middle(self, piece: [Vec], number: Int) -> Vec {
  across = @path.heading_at(@anchor).perpendicular() * (@apart * F64(number))
  place = curves.nearest_place(piece, @anchor + across)
  ahead = (@stagger * F64(number) + @stride / 2.0).floor_mod(@stride) - @stride / 2.0
  curves.point_at(piece, place) + curves.heading_at(piece, place) * ahead
}

pub fn Layout.grid(self) -> Grid {
  (parallels, marks) = (Parallels(copy @path), @stamps.size)
  most = (course.diagonal / @apart.abs()).to_int_clamped()
  var slots = List<Slot>(), rows = List<Row>()
  for number in -most..=most {
    for piece in parallels.at(@aside + @apart * F64(number)) {
      if not piece.any(point => is_near_sheet(point, @stride + 500.0)) { continue }

      begun: [Repeat] = if number == 0 { @own } else if number == -1 { @beside } else { [] }
      inked = begun.filter(one => curves.distance_to(piece, one.middle()) < @apart.abs())
      middles: List<Vec> = if inked.is_empty() {
        [@first_middle(piece, number)]
      } else {
        middles_of(inked)
      }

      Knotted { knots, first, spare } = @row_on(piece, middles)
      if knots.size < 2 { continue }

      for repeat in -first / marks - 2..=(knots.size - first) / marks + 1 {
        for i, stamp in @stamps {
          place = F64(first) + (F64(repeat) + stamp.lead) * F64(marks)
          is_inked =
            0 <= repeat < inked.size and inked[repeat].is_inked(stamp.parts.0, stamp.parts.1)
          if is_inked or not (spare - 0.5 < place < F64(knots.size) - spare - 0.5) { continue }

          heading = curves.heading_at(knots, place)
          center = curves.point_at(knots, place) + heading.perpendicular() * stamp.aside
          if is_near_sheet(center, 0.0) {
            slots.push(Slot { center, heading, stamp: i, lane: rows.size, turn: repeat + number })
          }
        }
      }

      rows.push(Row { line: piece, inked: middles_of(inked) })
    }
  }

  Grid { slots, rows, aside: curves.mean(@stamps.map(stamp => stamp.aside)), width: @apart.abs() }
}

pub fn Layout.guess_at(self, slot: Slot) -> Guess {
  Guess(@stamps[slot.stamp].copy_at(slot.center, slot.heading, slot.turn), lane: slot.lane)
}

// The strokes of a slot's guess, and of any marks that it huddles with.
pub fn Layout.body_at(self, slot: Slot, guess: Guess) -> List<Stroke> {
  if @bodies == @stamps.size { return guess.strokes }

  own = @stamps[slot.stamp]
  @stamps.flat_map(stamp => {
    move = vec((stamp.lead - own.lead) * @stride, stamp.aside - own.aside).rotate(slot.heading)
    stamp.copy_at(slot.center + move, slot.heading, slot.turn)
  })
}

// How far a move goes along a row or across it, whichever is more, if a repeat has this many steps.
fn Layout.steps_in(self, move: Vec, heading: Vec, steps: Int) -> F64 {
  max(move.dot(heading).abs() * F64(steps) / @stride, move.cross(heading).abs() / @apart.abs())
}

// The next mark is about 1 away.
pub fn Layout.cells_in(self, move: Vec, heading: Vec) -> F64 {
  @steps_in(move, heading, @stamps.size)
}

// The next body is about 1 away.
pub fn Layout.bodies_in(self, move: Vec, heading: Vec) -> F64 { @steps_in(move, heading, @bodies) }

// The distance from a mark to the corner of the cell that's round it.
pub fn Layout.cell_reach(self) -> F64 { vec(@stride / F64(@stamps.size), @apart).length() }

// For each mark of the pattern, how many cells it is from its middle to another mark's stroke.
pub fn Layout.rooms(self) -> List<F64> {
  heading = @path.heading_at(@anchor)
  var rooms = List.filled(@stamps.size, 1.0)
  for number in -2..=2 {
    for repeat in -2..=2 {
      for i, stamp in @stamps {
        center = vec(
          (F64(repeat) + stamp.lead) * @stride + F64(number) * @stagger,
          F64(number) * @apart + stamp.aside,
        )
        for other in stamp.copy_at(center.rotate(heading), heading, 0) {
          for j, own in @stamps {
            if number == 0 and repeat == 0 and i == j { continue }
            middle = vec(own.lead * @stride, own.aside).rotate(heading)
            rooms[j] = min(rooms[j], @cells_in(other.center() - middle, heading))
          }
        }
      }
    }
  }

  rooms
}

// Whether a spot is on one of the artist's two rows.
pub fn Layout.is_on_own_rows(self, spot: Vec) -> Bool {
  [@own, @beside].any(row => curves.distance_to(middles_of(row), spot) < 0.4 * @apart.abs())
}
