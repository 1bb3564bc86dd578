// Finds the two rows that a fill carries on: the artist's latest, and the one that it's beside.
import ./begun { with_begun }
import ./curves { Vec }
import ./geometry { Point }
import ./hand
import ./matching { Repeat, keys_of, look_the_same, middles_of }
import ./offer
import ./pairs
import ./patterns
import ./rows
import ./run { Run }
import ./stroke { Stroke }

// Rows that are closer than this are one row, drawn by a shaky hand.
const least_apart = 30.0

// The row beside is looked for among this many strokes, so that a crowded sheet isn't slow.
const most_neighbors = 60

pub data Swatch {
  // The ink up to here ends with the run. All that comes later was accepted, or only begins a mark.
  drawn: Int,
  run: Run,
  // The run's repeats, all those of its row, and those of the row beside. Each list goes in the
  // direction that the run does.
  in_run: List<Repeat>,
  own: List<Repeat>,
  beside: List<Repeat>,
  // How far the run is to the right of the other row, from middle to middle, where they're nearest.
  apart: F64,
}

pub spec fn Swatch.is_from(self, ink: [Stroke]) -> Bool {
  0 <= @drawn <= ink.size and @run.ends(ink[..@drawn])
}

// The middle of the artist's last mark. A stitch's may be right on its seam, so this is a hair's
// breadth toward the other row.
pub fn Swatch.start(self) -> Point {
  marks = @run.marks()
  middle = stroke.center_of(@run.latest()[marks[marks.size - 1].0..])
  row = middles_of(@beside)
  across = curves.point_at(row, curves.nearest_place(row, middle)) - middle
  start = middle + across.normalize_or_zero() * 2.0
  Point.nearest(start.x, start.y)
}

fn centers_of(strokes: [Stroke]) -> List<Vec> { strokes.map(one => one.center()) }

// The nearest repeat that's abreast of the run, of those that match it best.
fn neighbor(earlier: [Stroke], found: Run, model: Repeat, keys: [Vec]) -> Repeat? {
  (stride, span) = (found.stride(), keys[keys.size - 1] - keys[0])
  heading = try span.normalize()
  farthest = 2.0 * stride + 3.0 * found.mark_size() + 400.0
  var near = earlier.filter(one => {
    one.origin != :printed and curves.distance_to(keys, one.center()) <= farthest
  })

  near.sort_by(one => curves.distance_to(keys, one.center()).to_int_clamped())
  near.truncate(most_neighbors)

  marks = found.marks()
  abreast = near.filter(one => {
    (along, aside) =
      ((one.center() - keys[0]).dot(heading), curves.aside_of(keys, one.center()).abs())

    // One that's behind the run could be an earlier mark of its own row, which slipped.
    least = if along < 0.0 { 2.0 * hand.slip(one.size()) } else { least_apart }
    -0.7 * stride / F64(marks.size) <= along <= span.length() + 1.1 * stride
      and aside >= least
      and rows.is_beside(aside, found.mark_size())
      and one.is_like(model.key())
  })

  best = try model.found_among(abreast.sorted_by(one => not look_the_same(one, model.key())), near)

  // A row that was drawn the other way has the same marks, though their order is backward.
  is_same = model.is_matched_by(best) or marks.all(((from, to)) => {
    mark = found.latest()[from..to]
    if mark is [only] { near.any(one => one.is_like(only)) } else { rows.has_whole(near, mark) }
  })

  if is_same { best } else { none }
}

// A search for the run's key, and how far that may be from where its row would put it: a share of a
// step along the row, and a distance aside. Unless the artist's marks change fast, one that faces
// another way is in a row that crosses theirs.
data Search { along: F64, aside: F64, may_change: Bool }

// The repeats that carry a row on from this one.
fn walk(marks: [Stroke], from: Repeat, first: Vec, search: Search) -> List<Repeat> {
  var row: List<Repeat> = [from], step = first
  loop {
    last = copy row[row.size - 1]
    (goal, length) = (last.key().center() + step, step.length())
    reach = length + search.aside + last.reach()
    near = marks.filter(one => (one.center() - goal).length_squared() < reach * reach)
    ahead = near.filter(one => {
      miss = one.center() - goal
      (along, aside) = (miss.dot(step) / (search.along * length), miss.cross(step) / search.aside)
      along * along + aside * aside < length * length
        and one.origin != :printed
        and if search.may_change { one.is_like(last.key()) } else { look_the_same(one, last.key()) }
    })

    keys = ahead.sorted_by(one => curves.distance(one.center(), goal).to_int_clamped())
    next = last.found_among(keys, near) else break
    if is_in(row, next) { break }
    step = step.mix(next.key().center() - last.key().center(), 0.7)
    row.push(next)
  }

  row[1..]
}

fn is_in(row: [Repeat], repeat: Repeat) -> Bool {
  row.any(one => one.key().center() == repeat.key().center())
}

// The whole row that goes through this repeat. If it's a loop, it goes round once.
fn row_through(marks: [Stroke], repeat: Repeat, step: Vec, search: Search) -> List<Repeat> {
  onward = [repeat] + walk(marks, repeat, step, search)
  behind = walk(marks, repeat, -step, search)
  behind[..behind.find_where(one => is_in(onward, one)) else behind.size].reversed() + onward
}

fn is_abreast(row: [Vec], middle: Vec) -> Bool {
  0.0 < curves.nearest_place(row, middle) < F64(row.size - 1)
}

// How far the nearest middle is to the right of the row, if they're all about as far. Past its
// ends, where it can only be guessed at, it's enough that they don't carry it on.
fn kept_apart(row: [Vec], middles: [Vec], found: Run) -> F64? {
  nearest = middles.min_by(
    middle => (not is_abreast(row, middle), curves.distance_to(row, middle).to_int_clamped())
  ) else panic("no middles")
  apart = curves.aside_of(row, nearest)
  leeway = min(0.6 * apart.abs(), max(0.3 * found.stride(), 2.0 * hand.slip(found.mark_size())))
  is_kept = middles.all(middle => {
    aside = curves.aside_of(row, middle)
    if is_abreast(row, middle) {
      (aside - apart).abs() <= leeway
    } else {
      aside / apart > 0.4 or curves.distance_to(row, middle) > apart.abs() + 2.0 * found.stride()
    }
  })

  if is_kept and apart.abs() >= least_apart { apart } else { none }
}

// A row that a run is beside, the key that it was found by, and the search that followed it.
data Found { row: List<Repeat>, mark: Stroke, search: Search }

fn row_beside(earlier: [Stroke], found: Run, in_run: [Repeat]) -> Found? {
  keys = centers_of(keys_of(in_run))
  latest = in_run[in_run.size - 1]
  abreast = try neighbor(earlier, found, latest, keys)
  (model, mark) = (latest.key(), abreast.key())
  aside = curves.aside_of(keys, mark.center()).abs()

  // A row of one mark may have a spacing of its own. In a pattern, that would be some other stroke.
  nearest = curves.nearest_place(keys, mark.center()).round().to_int_clamped()
  (from, to) = (max(nearest - 1, 0), min(nearest + 1, keys.size - 1))
  var step = (keys[to] - keys[from]) / F64(to - from)
  if found.period == 1 {
    in_line = earlier.filter(one => {
      offset = one.center() - mark.center()
      offset.length() < 3.0 * step.length()
        and offset.cross(step).abs() < 0.7 * aside * step.length()
        and one.is_like(mark)
    })

    heading = step.normalize_or_zero()
    step =
      rows.first_step(centers_of(in_line), mark.center(), heading, 0.3 * step.length()) else step
  }

  search = Search {
    along: 0.6 / F64(1 + latest.twins_of_key()),
    aside: min(max(0.55 * step.length(), hand.slip(mark.size())), 0.7 * aside),
    may_change: not look_the_same(in_run[0].key(), model),
  }

  Found { row: row_through(earlier, abreast, step, search), mark, search }
}

// One stroke for each repeat of the run's own pattern in the row beside it, and always the same
// one.
pub fn keys_beside(earlier: [Stroke], found: Run) -> List<Stroke>? {
  keys_of((try row_beside(earlier, found, matching.repeats_of(found))).row)
}

fn swatch_of(ink: [Stroke], found: Run) -> Swatch? {
  proved require found.ends(ink)
  claim if result is some(swatch) { swatch.drawn == ink.size and identical(swatch.run, found) }

  (earlier, in_run) = (found.ink_before(ink), matching.repeats_of(found))
  Found { row: beside, mark, search } = try row_beside(earlier, found, in_run)
  if beside.size < 2 { return none }
  apart = try kept_apart(middles_of(beside), middles_of(in_run), found)

  // Two marks are only a row if they started one beside another.
  position = earlier.find_where(one => one.center() == mark.center()) else panic("not in the ink")
  if beside.size == 2 and offer.is_outline(ink, position, found) { return none }

  taken = beside.flat_map(one => centers_of(one.strokes))
  back = in_run[0].key().center() - in_run[1].key().center()
  behind = walk(earlier.filter(one => not taken.has(one.center())), in_run[0], back, search)
  Swatch { drawn: ink.size, run: found, in_run, own: behind.reversed() + in_run, beside, apart }
}

// Whether the repeat is itself a shorter one over again, as any two bricks are.
fn is_padded(repeat: [Stroke]) -> Bool {
  List.filled_by(repeat.size / 2, i => i + 1).any(period => {
    repeat.size % period == 0 and List.filled_by(repeat.size - period, i => i).all(i => {
      repeat[i].pen == repeat[i + period].pen and look_the_same(repeat[i], repeat[i + period])
    })
  })
}

// The ways to read the end of the ink as a run, with the likeliest first.
fn readings(ink: [Stroke]) -> List<Run> {
  claim every found in result { found.ends(ink) }

  var plain = List<Run>(), padded = List<Run>()

  // The end of one row can look like the start of the next, so each shorter run is tried too.
  if patterns.find(ink) is some(found) {
    for repeats in 2..=found.repeats() { plain.push(found.shortened(repeats, ink)) }
  }

  for period in 1..=run.longest_period {
    invariant (every one in plain { one.ends(ink) }) and every one in padded { one.ends(ink) }

    pair = pairs.pair_of(ink, period, look_the_same) else continue
    if not pairs.moves_as_one(pair) { continue }
    if is_padded(pair.latest()) {
      padded.push(with_begun(pair, ink))
    } else if not plain.any(found => found.period == period) {
      // It wins a tie, since two repeats of a herringbone can also be read as one mark that spins.
      plain.insert(0, with_begun(pair, ink))
    }
  }

  plain.sorted_by(found => -found.strokes.size) + padded
}

// Whether these repeats were inked one straight after another. Any few marks across a field of them
// look like a repeat too, but weren't made as one.
fn came_in_turn(ink: [Stroke], row: [Repeat]) -> Bool {
  period = row[0].strokes.size
  List.filled_by(period, i => i).any(part => {
    positions = row.filter_map(one => ink.find(one.strokes[part]))
    positions.size == row.size
      and List
        .filled_by(row.size - 1, i => positions[i + 1] - positions[i])
        .all(step => step.abs() == period)
  })
}

// Whether the row beside has the run's whole pattern three times. Only its nearest repeats are
// compared with the run, since it may bend or change further on.
fn Swatch.is_borne_out(self, ink: [Stroke]) -> Bool {
  (last, needed) = (@in_run[@in_run.size - 1].middle(), offer.marks_needed)
  var twos = List.filled_by(@beside.size - 1, i => (@beside[i], @beside[i + 1]))
  twos.retain(((a, b)) => a.is_whole() and b.is_whole())
  twos.sort_by(((a, b)) => curves.distance(a.middle().mix(b.middle(), 0.5), last).to_int_clamped())
  twos.truncate(2)
  is_shared = not twos.is_empty() and twos.all(((a, b)) => {
    patterns.share_a_pattern(@run, Run { strokes: a.strokes + b.strokes, period: @run.period })
  })

  is_shared
    and List
      .filled_by(max(@beside.size + 1 - needed, 0), i => i)
      .any(from => came_in_turn(ink, @beside[from..from + needed]))
}

// The likeliest reading that has a row beside it, unless both rows bear out a longer pattern. The
// last three blades of two tufts could pass for a row of their own.
fn at_end_of(drawn: [Stroke]) -> Swatch? {
  claim if result is some(swatch) { swatch.drawn == drawn.size and swatch.run.ends(drawn) }

  var best: Swatch? = none
  for found in readings(drawn) {
    invariant if best is some(swatch) { swatch.drawn == drawn.size and swatch.run.ends(drawn) }

    // Looking for a row beside is slow, so the run first has to show its pattern by itself.
    if best is some(simpler)
        and not (found.period > simpler.run.period and patterns.share_a_pattern(found, found)) {
      continue
    }

    swatch = swatch_of(drawn, found) else continue
    if offer.has_seen_enough(drawn, found.latest())
        and (best is none or swatch.is_borne_out(drawn)) {
      best = swatch
    }
  }

  best
}

// A mark that's only been begun is no part of the rows.
pub fn find(ink: [Stroke]) -> Swatch? {
  claim if result is some(swatch) { swatch.is_from(ink) }

  drawn = ink[..=try ink.find_last_where(one => one.is_by_hand())]
  found = try at_end_of(drawn)
  begun = found.run.begun
  if begun > 0
      and at_end_of(drawn[..drawn.size - begun]) is some(before)
      and before.run.period == found.run.period {
    return before
  }

  found
}
