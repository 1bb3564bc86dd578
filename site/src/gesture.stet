// What the pen does between touching the sheet and leaving it.
import ./curves { Vec }
import ./lanes { Lane, Route }
import ./shape { Kind }
import ./stroke { Guess, Pen, Stroke }
import ./sweep

// These are in the screen's pixels.
const reach_in_pixels = 7.0
const longest_tap = 4.0

// This is ten, less a little for error in measuring.
const smallest_line = 9.9

pub type Gesture {
  pub readonly trail: List<Vec>,
  // In milliseconds.
  pub readonly began: F64,
  // The width of one of the screen's pixels, in the sheet's units.
  pixel: F64,
  // The positions of the offered guesses that the pen has passed over.
  reached: List<Int> = [],
  // Over a fill, its way among the lanes.
  route: Route?,
  has_run_along: Bool = false,
  // Once the page has shown a gesture as a sweep, it stays one.
  pub readonly is_sweep: Bool = false,
}
  claim @trail.size >= 2

// Only a fill has lanes.
pub fn Gesture.new(
  point: Vec,
  time: F64,
  pixel: F64,
  lanes: Frozen<List<Lane>>? = none,
) -> Gesture {
  claim result.reached.is_empty() and not result.is_sweep

  Gesture { trail: [point, point], began: time, pixel, route: lanes.map(all => Route(all)) }
}

pub fn Gesture.reach(self) -> F64 { reach_in_pixels * @pixel }

pub fn Gesture.move_to(edit self, point: Vec, offered: [Guess]) {
  claim every i in @reached {
    (old @reached).has(i)
      or (0 <= i < offered.size
        and sweep.reaches((old @trail)[old @trail.size - 1], point, offered[i], @reach()))
  }

  (from, reach) = (@trail[@trail.size - 1], @reach())
  passed =
    List.filled_by(offered.size, i => i).filter(i => sweep.reaches(from, point, offered[i], reach))
  for i in passed {
    if not @reached.has(i) { @reached.push(i) }
  }

  if edit @route is some(route) { route.move_to(from, point, passed, offered, reach) }
  @trail.push(point)
  @has_run_along = @has_run_along
    or sweep.in_any_row(
      offered,
      @reached,
      (row, reached) => sweep.runs_along(@trail, row, reached, reach),
    )
  @is_sweep = @is_sweep or (@has_run_along and sweep.is_larger_than_a_mark(@trail, reach))
}

// Whether it would be a sweep if the pen lifted now. One that's no larger than a mark has to be
// straight, which only shows once it's finished.
pub fn Gesture.ends_as_sweep(self, offered: [Guess]) -> Bool {
  @is_sweep
    or (@has_run_along and sweep.is_direct(@trail))
    or sweep.in_any_row(
      offered,
      @reached,
      (row, reached) => sweep.is_flick(@trail, row, reached, @reach()),
    )
}

// The guesses that lifting the pen now would accept.
pub fn Gesture.chosen(self, offered: [Guess]) -> List<Int> {
  // A guess is only chosen if the pen came within reach of it.
  claim every i in result {
    @reached.has(i)
      or (0 <= i < offered.size and sweep.reaches(@trail[0], @trail[0], offered[i], @reach()))
  }

  if @ends_as_sweep(offered) {
    route = @route else return @reached
    taken = route.taken(offered, @reach())
    return @reached.filter(i => taken.has(i))
  }

  if curves.length_of(@trail) > longest_tap * @pixel { return [] }

  [sweep.tapped(@trail[0], offered, @reach(), @route is not none) else return []]
}

// The trail without the stair steps of the screen's pixels.
fn Gesture.curve(self) -> List<Vec> {
  curves.smooth(curves.resample_every(@trail, 2.0 * @pixel), 2)
}

// How far it is across the trail at its widest, in pixels.
fn Gesture.width(self) -> F64 {
  widths =
    List.filled_by(18, i => curves.extent_along(@trail, curves.toward(F64(10 * i).to_radians())))
  (widths.max() else panic("no widths")) / @pixel
}

// What looks like a line on the screen is one, however small it is on the sheet.
pub fn Gesture.stroke(self, pen: Pen, ended: F64) -> Stroke {
  kind: Kind? = if @width() >= smallest_line { :line } else { none }
  Stroke(@curve(), pen: pen, millis: u16((ended - @began).to_int_clamped(0, 60_000)), kind: kind)
}

// The eraser's gesture. `rubbed` has the positions of the strokes that it has passed over.
pub data Rubbing { last: Vec, rubbed: List<Int> = [] }

pub fn Rubbing.move_to(edit self, point: Vec, ink: [Stroke], pixel: F64) {
  for i, stroke in ink {
    if stroke.origin == :printed or @rubbed.has(i) { continue }
    if sweep.passes_over(@last, point, stroke, reach_in_pixels * pixel) { @rubbed.push(i) }
  }

  @last = point
}
