// What the pen does between touching the sheet and leaving it.
import ./curves { Vec }
import ./stroke { Pen, Stroke }

pub type Gesture {
  pub readonly trail: List<Vec>,
  // In milliseconds.
  began: F64,
  // The width of one of the screen's pixels, in the sheet's units.
  pixel: F64,
}

pub fn Gesture.new(point: Vec, time: F64, pixel: F64) -> Gesture {
  Gesture { trail: [point, point], began: time, pixel }
}

pub fn Gesture.move_to(edit self, point: Vec) { @trail.push(point) }

// The trail without the stair steps of the screen's pixels.
pub fn Gesture.curve(self) -> List<Vec> {
  count = (curves.length_of(@trail) / (2.0 * @pixel)).to_int_clamped(2, 1200)
  curves.smooth(curves.resample(@trail, count), 2)
}

pub fn Gesture.stroke(self, pen: Pen, ended: F64) -> Stroke {
  Stroke(@curve(), pen: pen, millis: u16((ended - @began).to_int_clamped(0, 60_000)))
}
