// Finds whole repeats of a pattern in the ink, by where their strokes lie and not by the order in
// which they were drawn.
import ./curves { Vec }
import ./hand
import ./likeness
import ./run { Run }
import ./shape
import ./stroke { Stroke }

// Marks huddle if they take up less than this share of the room that even spacing would give them.
const widest_huddle = 0.8

pub type Repeat {
  // They're in the order of the artist's run. Where one is missing from the ink, a copy stands in.
  pub readonly strokes: List<Stroke>,
  missing: List<Int> = [],
  // A repeat is looked for by its largest stroke, its key, which is at this position.
  pub readonly key_at: Int,
  // It's measured from the middle of this range of its strokes. That's the key's whole mark, or all
  // of them if the marks huddle, as the blades of a tuft do.
  body: (Int, Int),
}

pub fn repeats_of(found: Run) -> List<Repeat> {
  (latest, marks) = (found.latest(), found.marks())
  key_at = latest.find_where(one => one.size() == found.mark_size()) else panic("no largest")
  heading = curves.steps_of(found.centers())[found.repeats() - 2].normalize_or_zero()

  // Two repeats are measured, so that one slip can't make a huddle.
  before = found.repeat(found.repeats() - 2)
  along = marks
    .map(((from, to)) => stroke.center_of(before[from..to] + latest[from..to]).dot(heading))
    .sorted()
  even_width = found.stride() * F64(marks.size - 1) / F64(marks.size)
  body = if along[along.size - 1] - along[0] < widest_huddle * even_width {
    (0, found.period)
  } else {
    marks.first_where(((_, to)) => key_at < to) else panic("the key is in no mark")
  }

  List.filled_by(found.repeats(), i => {
    missing = found.missing.filter(at => at / found.period == i).map(at => at % found.period)
    Repeat { strokes: found.repeat(i), missing, key_at, body }
  })
}

pub fn Repeat.key(self) -> read Stroke { @strokes[@key_at] }

pub fn Repeat.middle(self) -> Vec { stroke.center_of(@strokes[@body.0..@body.1]) }

pub fn keys_of(row: [Repeat]) -> List<Stroke> { row.map(one => one.key()) }

pub fn middles_of(row: [Repeat]) -> List<Vec> { row.map(one => one.middle()) }

// Whether it looks like one mark, however many it has.
pub fn Repeat.is_one_body(self) -> Bool { @body == (0, @strokes.size) }

pub fn Repeat.is_whole(self) -> Bool { @missing.is_empty() }

// Whether any of the strokes in this range is in the ink.
pub fn Repeat.is_inked(self, from: Int, to: Int) -> Bool {
  @missing.count(part => from <= part < to) < to - from
}

// How far a stroke may be from where another repeat has its fellow.
fn Repeat.leeway(self) -> F64 { 2.0 * hand.slip(@key().size()) }

// How far from one stroke of a repeat like this its others can be.
pub fn Repeat.reach(self) -> F64 {
  from_key = @strokes.map(one => curves.distance(one.center(), @key().center()))
  2.0 * (from_key.max() else panic("no strokes")) + @leeway()
}

fn is_round(mark: Stroke) -> Bool {
  mark.shape.is_loop and curves.distance_to(mark.curve(), mark.center()) > 0.27 * mark.size()
}

// Alike in size and angle too. A ring has no angle, but for the shaking of a hand.
pub fn look_the_same(a: Stroke, b: Stroke) -> Bool {
  likeness.are_fellows(a, b)
    or ((a.size() / b.size()).ln().abs() < 0.45 and is_round(a) and is_round(b) and a.is_like(b))
}

// How many strokes of the repeat could be taken for its key. Those of its own body are told apart.
pub fn Repeat.twins_of_key(self) -> Int {
  (@strokes[..@body.0] + @strokes[@body.1..]).count(one => look_the_same(one, @key()))
}

// How far a stroke is from the model once that's been moved, in place, size and angle. Each adds
// about 1 for a hand's slip, and four times that for twice the slip.
fn slips_from(model: Stroke, shift: Vec, one: Stroke) -> F64 {
  slips = [
    curves.distance(one.center(), model.center() + shift) / hand.least_slip,
    (one.size() / model.size()).ln() / 0.1,
    if is_round(model) { 0.0 } else { shape.fit(model.shape, one.shape).turn / 0.15 },
  ]

  slips.sum(slip => slip * slip)
}

// Color only counts where it's part of the pattern.
fn Repeat.could_have(self, one: Stroke, part: Int) -> Bool {
  is_one_pen = @strokes.all(other => other.pen == @strokes[0].pen)
  (is_one_pen or one.pen == @strokes[part].pen) and look_the_same(one, @strokes[part])
}

// The stroke of the ink that plays each part of a repeat. Among its `flaws`, one that's there in
// another color, size or angle counts for less than one that's missing.
data Cast { strokes: List<Stroke?>, flaws: Int }

// A stroke that could play a part.
data Offer { part: Int, stroke: Int, is_flawed: Bool, slips: F64 }

// The cast that's round this stroke, if it plays this part. The best matches are made first, and
// each stroke is only used once, or the bottom of a brick could pass for its top as well.
fn Repeat.cast_round(self, given: Stroke, given_part: Int, near: [Stroke]) -> Cast {
  (shift, leeway) = (given.center() - @strokes[given_part].center(), @leeway())
  var offers = List<Offer>()
  for part, model in @strokes {
    if part == given_part { continue }
    goal = model.center() + shift
    for i, one in near {
      if curves.distance(one.center(), goal) >= leeway
          or one.origin == :printed
          or one == given
          or not one.is_like(model) {
        continue
      }

      offers.push(Offer {
        part,
        stroke: i,
        is_flawed: not @could_have(one, part),
        slips: slips_from(model, shift, one),
      })
    }
  }

  offers.sort_by(offer => (offer.is_flawed, (100.0 * offer.slips).to_int_clamped()))
  var strokes = List<Stroke?>.filled(@strokes.size, none), used = Set<Int>(), flaws = 0
  strokes[given_part] = given
  for offer in offers {
    if strokes[offer.part] is not none or not used.add(offer.stroke) { continue }
    strokes[offer.part] = near[offer.stroke]
    if offer.is_flawed { flaws += 1 }
  }

  flaws += 2 * strokes.count(one => one is none)
  Cast { strokes, flaws }
}

// Each stroke of the cast, after the one of this repeat whose part it plays.
fn Repeat.paired_with(self, cast: Cast) -> List<(Stroke, Stroke)> {
  List
    .filled_by(@strokes.size, i => i)
    .filter_map(i => cast.strokes[i].map(one => (@strokes[i], one)))
}

fn shift_of(pairs: [(Stroke, Stroke)]) -> Vec {
  curves.center_of(pairs.map(((model, one)) => one.center() - model.center()))
}

// How badly the cast fits: its flaws, and then its slips.
fn Repeat.misfit(self, cast: Cast) -> (Int, F64) {
  pairs = @paired_with(cast)
  shift = shift_of(pairs)
  (cast.flaws, pairs.sum(((model, one)) => slips_from(model, shift, one)))
}

// The part that a stroke plays best, given its cast as the key. The top of a brick is much like its
// bottom, and only the strokes round it tell which it is.
fn Repeat.part_played(self, one: Stroke, as_key: Cast, near: [Stroke]) -> Int {
  var best = @key_at, least = @misfit(as_key)
  for part in 0..@strokes.size {
    if part == @key_at or not @could_have(one, part) { continue }
    (flaws, slips) = @misfit(@cast_round(one, part, near))
    if flaws < least.0 or (flaws == least.0 and slips < least.1) {
      best = part
      least = (flaws, slips)
    }
  }

  best
}

fn Repeat.played_by(self, cast: Cast) -> Repeat {
  (shift, parts) = (shift_of(@paired_with(cast)), List.filled_by(@strokes.size, i => i))
  Repeat {
    strokes: parts.map(i => cast.strokes[i] else @strokes[i].guessed_at(point => point + shift)),
    missing: parts.filter(i => cast.strokes[i] is none),
    key_at: @key_at,
    body: @body,
  }
}

// The repeat like this one that has the given key, with any of its other strokes that are near.
pub fn Repeat.found_at(self, key: Stroke, near: [Stroke]) -> Repeat {
  @played_by(@cast_round(key, @key_at, near))
}

// The repeat most like this one whose key is among these, or the first of any that tie. A stroke
// that's really another part of the key's body is never taken for the key.
pub fn Repeat.found_among(self, keys: [Stroke], near: [Stroke]) -> Repeat? {
  casts = keys.map(key => @cast_round(key, @key_at, near))
  fewest = try casts.map(cast => cast.flaws).min()
  var fallback: Int? = none
  for i, cast in casts {
    if cast.flaws > fewest { continue }
    part = @part_played(keys[i], cast, near)
    if part == @key_at { return @played_by(cast) }
    if fallback is none and not (@body.0 <= part < @body.1) { fallback = i }
  }

  @played_by(casts[try fallback])
}

// Whether all of the other's strokes are in the ink, and look the same as these.
pub fn Repeat.is_matched_by(self, other: Repeat) -> Bool {
  other.is_whole()
    and List.filled_by(@strokes.size, i => i).all(part => @could_have(other.strokes[part], part))
}
