// Turns the pointer's events into gestures. The drawing only changes when one is finished.
import ./curves { Vec }
import ./desk
import ./geometry { sheet_height, sheet_width }
import ./gesture { Gesture }

pub var held: Gesture? = none

// Only the pointer that began a gesture can go on with it, so a resting palm draws nothing.
var pointer_id = 0

fn pixel_of(event: PointerEvent) -> F64 { F64(sheet_width) / max(event.width, 1.0) }

fn point_of(event: PointerEvent) -> Vec {
  curves.vec(
    (event.x * pixel_of(event)).clamp(0.0, F64(sheet_width)),
    (event.y * pixel_of(event)).clamp(0.0, F64(sheet_height)),
  )
}

pub fn press(event: PointerEvent) {
  // Otherwise the frame round the sheet would take the drag, and pan.
  event.stop_propagation()
  if event.button != 0 or (@held is not none and event.id != @pointer_id) { return }
  @pointer_id = event.id
  @held = Gesture(point_of(event), event.time_stamp, pixel_of(event))
}

pub fn move(event: PointerEvent) {
  if event.id != @pointer_id { return }
  if edit @held is some(moving) { moving.move_to(point_of(event), desk.offered) }
}

pub fn lift(event: PointerEvent) {
  if event.id != @pointer_id { return }
  finished = @held.take() else return
  chosen = finished.chosen(desk.offered)
  if chosen.is_empty() {
    desk.draw(finished.stroke(desk.pen, event.time_stamp))
  } else {
    desk.accept(chosen)
  }
}

pub fn cancel(event: PointerEvent) {
  if event.id == @pointer_id { @held = none }
}
