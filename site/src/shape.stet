// What makes two strokes the same mark, wherever they are and whichever way they face.
import ./curves { Vec, vec }

const sample_count = 17

const dot_size = 50.0

// One hand's tries at a mark usually differ by under 0.2. A dash and a half circle differ by 0.4.
const most_mismatch = 0.31
const most_size_ratio = 2.5

// A form that's longer than this is folded up, as a zigzag is. A vee's is 1.1 long.
const longest_unfolded = 1.3

// How far a hand's slips may move the middle of a folded stroke along it, in its form's points.
const most_slide = 0.5

// A dash fits another at two angles, and a ring at any. This much mismatch for each radian
// settles it in favor of the smaller turn.
const cost_of_turning = 0.12

// A dot's form is only the shaking of a hand. A speck is a line so short that it may be a tap that
// slipped, so it's also like a dot.
pub type Kind = dot | speck | line

fn kind_by(size: F64) -> Kind {
  if size <= dot_size { :dot } else if size < 1.6 * dot_size { :speck } else { :line }
}

pub type Shape {
  pub readonly kind: Kind,
  pub readonly center: Vec,
  // The width of the circle round the center that holds the whole stroke.
  pub readonly size: F64,
  // Evenly spaced points, measured from the center and scaled so that their squares add up to 1.
  form: List<Vec>,
  pub readonly is_loop: Bool,
}

fn scaled_form(points: [Vec]) -> List<Vec> {
  center = curves.center_of(points)
  spread = max(points.sum(point => (point - center).length_squared()).sqrt(), 1e-9)
  points.map(point => (point - center) / spread)
}

// Its kind goes by its size on the sheet, unless it's given.
pub fn Shape.new(curve: [Vec], kind: Kind? = none) -> Shape {
  samples = curves.resample(curve, sample_count)

  // The midpoints weigh each part of a loop once, where its two ends would count twice.
  points = List.filled_by(sample_count - 1, i => samples[i].mix(samples[i + 1], 0.5))
  center = curves.center_of(points)
  radius = samples.map(sample => curves.distance(center, sample)).max() else panic("no samples")
  settled = kind else kind_by(2.0 * radius)
  Shape {
    kind: settled,
    center,
    size: max(2.0 * radius, if settled == :dot { dot_size } else { 1.0 }),
    form: scaled_form(points),
    is_loop: curves.distance(samples[0], samples[sample_count - 1]) < 0.6 * radius,
  }
}

pub fn Shape.is_dot(self) -> Bool { @kind == :dot }

// How far one shape has to be turned to lie on another, and how different they are then, from 0
// to 1.
pub data Fit { turn: F64, mismatch: F64 }

// Any fit that's close enough comes before any that isn't, however far it turns.
fn Fit.cost(self) -> F64 {
  if @mismatch > most_mismatch {
    1.0 + @mismatch
  } else {
    @mismatch + cost_of_turning * @turn.abs()
  }
}

// Pairs the points up, starting `shift` points along the second form, and finds the best turn.
// There's none if its mismatch alone would cost too much. A fill compares thousands of shapes, so
// this makes no vectors.
fn fit_in_order(from: [Vec], to: [Vec], shift: Int, is_backward: Bool, to_beat: F64) -> Fit? {
  var along = 0.0, across = 0.0, index = shift
  for point in from {
    partner = to[if is_backward { to.size - 1 - index } else { index }]
    along += point.x * partner.x + point.y * partner.y
    across += point.x * partner.y - point.y * partner.x
    index = if index + 1 < to.size { index + 1 } else { 0 }
  }

  mismatch = max(1.0 - (along * along + across * across), 0.0).sqrt()
  if mismatch < to_beat { Fit { turn: across.atan2(along), mismatch } } else { none }
}

// A mark may be drawn from either end, and a loop from anywhere on it.
pub fn fit(from: Shape, to: Shape) -> Fit {
  if from.is_dot() or to.is_dot() {
    could_both_be_taps = from.kind != :line and to.kind != :line
    return Fit { turn: 0.0, mismatch: if could_both_be_taps { 0.0 } else { 1.0 } }
  }

  shifts = if from.is_loop and to.is_loop { to.form.size } else { 1 }
  var best = Fit { turn: 0.0, mismatch: 1.0 }
  for shift in 0..shifts {
    for is_backward in [false, true] {
      tried = fit_in_order(from.form, to.form, shift, is_backward, best.cost()) else continue
      if tried.cost() < best.cost() { best = tried }
    }
  }

  best
}

// The same shape, with the points of its form moved along it. Those in the middle move the most.
fn Shape.slid(self, slide: F64) -> Shape {
  points = List.filled_by(@form.size, i => {
    along = (F64(i) + 0.5) / F64(@form.size)
    curves.point_at(@form, F64(i) + 4.0 * slide * along * (1.0 - along))
  })

  Shape { ..self, form: scaled_form(points) }
}

pub fn are_similar(a: Shape, b: Shape) -> Bool {
  if max(a.size, b.size) > most_size_ratio * min(a.size, b.size) { return false }

  mismatch = fit(a, b).mismatch
  if mismatch <= most_mismatch { return true }

  // If a zigzag's first legs are a little long, all its corners come late, and the points that are
  // paired up are far apart. So a folded stroke that nearly fits gets a second try.
  mismatch <= 1.5 * most_mismatch
    and not b.is_loop
    and curves.length_of(b.form) > longest_unfolded
    and [-most_slide, most_slide].any(slide => fit(a, b.slid(slide)).mismatch <= most_mismatch)
}
