// Works out a fill. What it proposes is only shown if fill.stet allows it.
import ./area { Area, Stop }
import ./course
import ./curves { Vec }
import ./fill { Proposal }
import ./geometry { Point }
import ./guesser
import ./hand { slip }
import ./layout { Layout, Slot }
import ./matching
import ./reading { Reading }
import ./resizing
import ./rows
import ./run { Run }
import ./stroke { Guess, Stroke }
import ./swatch { Swatch }

// A guess lands on a mark that leaves it less than this share of its usual room, or less than the
// second share if they touch. The first is over a half, so that none fits between two marks of a
// row.
const least_room = 0.6
const least_room_touching = 0.85

// Whether this stroke of a guess was accepted, at any size.
fn is_among(accepted: [Stroke], part: Stroke, middle: Vec) -> Bool {
  accepted.any(one => resizing.sizes.any(percent => one.is_resized_from(part, middle, percent)))
}

// The swatch, with those of its row's own guesses that were accepted, at whatever size. A fill's
// guesses are left out, since accepting them mustn't move the rows.
fn carried_on(ink: [Stroke], found: Swatch) -> Swatch {
  claim identical(result, Swatch { ..found, own: result.own })

  var own = found.own
  accepted = ink[found.drawn..]
  if not accepted.is_empty()
      and guesser.propose(ink[..found.drawn]) is some(ahead)
      and ahead.run.period == found.run.period {
    parts = ahead.guesses.flat_map(guess => guess.strokes.map(part => (part, guess.center)))
    for repeat in parts.chunks(found.run.period) {
      last = copy own[own.size - 1]
      (key, _) = repeat.get(last.key_at) else break
      inked =
        repeat.filter(((part, middle)) => is_among(accepted, part, middle)).map(((part, _)) => part)
      if not inked.has(key) { break }
      own.push(last.found_at(key, inked))
    }
  }

  Swatch { ..found, own }
}

// A mark of several strokes, or a huddle of marks, is given the same room as one of a single
// stroke. Another stroke shows where its own mark is by how far it is from its fellow in this one.
fn crowds_body(earlier: [Stroke], guess: Guess, slot: Slot, plan: Layout) -> Bool {
  body = plan.body_at(slot, guess)
  body.size > 1 and earlier.any(other => {
    is_close = body.any(
      part => plan.bodies_in(other.center() - part.center(), slot.heading) < least_room_touching
    )
    if not is_close or other.origin == :printed { return false }

    // One that's just where its fellow goes is part of this very huddle.
    fellows = body.filter(part => matching.look_the_same(part, other))
    if fellows.any(part => curves.distance(part.center(), other.center()) < slip(part.size())) {
      return false
    }

    // Where it has several fellows, it has to be too close whichever is the true one.
    shares = fellows.map(part => plan.bodies_in(other.center() - part.center(), slot.heading))
    share = shares.max() else return false
    share < least_room
      or (share < least_room_touching
        and guess.strokes.any(part => part.line.touches(other.line))
        and not plan.is_on_own_rows(other.center()))
  })
}

// Whether the guess for this slot would land on one of the strokes.
fn lands_on(near: [Stroke], guess: Guess, slot: Slot, room: F64, plan: Layout, found: Run) -> Bool {
  is_crowded = near.any(other => {
    share = plan.cells_in(other.center() - slot.center, slot.heading) / room
    if share >= least_room_touching or not guesser.can_crowd(other, guess.strokes, found) {
      return false
    }

    // Any other kind of mark is an outline, and may be as close as it likes if it's not underneath.
    if not found.latest().any(model => other.is_like(model)) {
      middle = Point.nearest(other.center().x, other.center().y)
      return share < least_room and guess.strokes.any(part => part.line.bounds.has(middle))
    }

    // The artist's own two rows are where they should be, however their hand slipped.
    share < least_room
      or (guess.strokes is [only]
        and only.line.touches(other.line)
        and not plan.is_on_own_rows(other.center()))
  })

  if is_crowded or fill.doubles(guess, near) { return true }

  // A mark of several strokes may have none at its middle.
  guess.strokes.size > 1
    and rows.has_whole(
      near.filter(other => {
        guess.strokes.any(
          part => plan.cells_in(other.center() - part.center(), slot.heading) < least_room
        )
      }),
      guess.strokes,
    )
}

// Whether a smaller or larger mark like the guess has been accepted about here. That may have no
// stroke near any of the guess's, but its strokes were inked one after another.
fn lands_on_resized(accepted: [Stroke], guess: Guess, slot: Slot, plan: Layout) -> Bool {
  count = guess.strokes.size
  for from in 0..=accepted.size - count {
    mark = accepted[from..from + count]
    if plan.cells_in(stroke.center_of(mark) - guess.center, slot.heading) >= least_room { continue }

    scale = mark.sum(one => one.size()) / guess.strokes.sum(one => one.size())
    if rows.has_whole(mark, guess.resized((100.0 * scale).to_int_clamped()).strokes) { return true }
  }

  false
}

fn within(reach: F64, slot: Slot, strokes: [Stroke]) -> List<Stroke> {
  strokes.filter(one => (one.center() - slot.center).length_squared() < reach * reach)
}

// The positions of these items, from the nearest to the artist's last mark to the furthest.
fn nearest_first<T>(items: [T], found: Swatch, center_of: fn(T) -> Vec) -> List<Int> {
  start = found.start()
  from = curves.vec(F64(start.x), F64(start.y))
  gaps = items.map(item => curves.distance(center_of(item), from).to_int_clamped())
  List.filled_by(items.size, i => i).sorted_by(i => gaps[i])
}

// `order` is its slot's position, row by row.
data Placed { order: Int, guess: Guess, stops: List<Stop> }

// The guesses that fit, nearest first, and the slots that turned out to have a mark already.
data Placing { placed: List<Placed> = [], occupied: List<Slot> = [] }

// One more than can show is looked for, to tell whether there are more.
fn place(ink: [Stroke], found: Swatch, plan: Layout, slots: [Slot], edit paper: Area) -> Placing {
  (rooms, reach) = (plan.rooms(), plan.cell_reach() + found.run.mark_size())
  var placing = Placing {}, taken: List<Stroke> = ink[found.drawn..]
  for order in nearest_first(slots, found, slot => slot.center) {
    slot = slots[order]
    if paper.is_far_from(slot.center) { continue }

    guess = plan.guess_at(slot)
    earlier = within(reach, slot, ink[..found.drawn])
    near = earlier + within(reach, slot, taken)
    is_occupied = lands_on(near, guess, slot, rooms[slot.stamp], plan, found.run)
      or (guess.strokes.size > 1
        and lands_on_resized(within(reach, slot, ink[found.drawn..]), guess, slot, plan))
    if is_occupied {
      placing.occupied.push(slot)
      continue
    }

    // Only what was there before the fill can be out of step with it.
    if crowds_body(earlier, guess, slot, plan) { continue }

    stops = paper.stops_for(guess) else continue
    taken.extend(guess.strokes)
    placing.placed.push(Placed { order, guess, stops })
    if placing.placed.size > fill.most_guesses { break }
  }

  placing
}

pub fn propose(ink: [Stroke]) -> Proposal? {
  claim if result is some(proposal) { proposal.swatch.is_from(ink) }

  found = carried_on(ink, try swatch.find(ink))
  plan = Layout(found, course.find(ink[..found.drawn], found))
  grid = plan.grid()
  var paper = Area(ink, found)
  Placing { placed, occupied } = place(ink, found, plan, grid.slots, edit paper)
  shown = placed[..min(placed.size, fill.most_guesses)].sorted_by(one => one.order)
  marks = occupied.map(slot => (slot.lane, slot.center))
    + shown.map(one => (one.guess.lane, one.guess.center))

  Proposal {
    swatch: found,
    guesses: shown.map(one => one.guess),
    ways: paper.ways_through(shown.map(one => one.stops)),
    lanes: grid.lanes(marks),
    has_more: placed.size > shown.size,
    reading: Reading.steady(found.run, plan.path.source.label),
  }
}

// The same fill with other guesses in its places, less any that aren't in the area.
pub fn propose_again(ink: [Stroke], found: Swatch, guesses: [Guess]) -> Proposal {
  proved require found.is_from(ink)
  claim identical(result.swatch, found)
  claim every kept in result.guesses {
    any guess in guesses { identical(kept, guess) }
  }

  // The nearest come first here too. The way to a far one can be slow to find until then.
  var paper = Area(ink, found), stops = List<List<Stop>?>.filled(guesses.size, none)
  for i in nearest_first(guesses, found, guess => guess.center) {
    stops[i] = paper.stops_for(guesses[i])
  }

  var inside = List<Guess>(), route = List<List<Stop>>()
  for i, guess in guesses {
    route.push(stops[i] else continue)
    inside.push(guess)
  }

  Proposal { swatch: found, guesses: inside, ways: paper.ways_through(route) }
}
