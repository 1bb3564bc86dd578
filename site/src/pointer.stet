// Turns the pointer's events into gestures. The drawing only changes when one is finished.
import ./curves { Vec }
import ./demo
import ./desk
import ./drawing { Drawing, inks_no_guess }
import ./geometry { sheet_height, sheet_width }
import ./gesture { Gesture, Rubbing }
import ./stroke { Pen }
import ./undoing { accepted }

pub type Held = nothing | pen(Gesture) | eraser(Rubbing)

// The switch "Fingers draw". It's hidden, and they do draw, until a stylus has touched a sheet.
pub type Fingers = hidden | off | on

pub fn Fingers.ignores(self, event: PointerEvent) -> Bool { self == :off and event.touch }

type Grip {
  held: Held = :nothing,
  // Only the pointer that began a gesture can go on with it, so a resting palm draws nothing.
  pointer_id: Int = 0,
  is_touch: Bool = false,
  fingers: Fingers = :hidden,
}
  // While the switch is off no touch has the pen or the eraser, even one that was down already.
  claim if @fingers == :off and @is_touch { @held is :nothing }

fn Grip.turn_switch(edit self, is_on: Bool) {
  if @is_touch and not is_on { @held = :nothing }
  @fingers = if is_on { :on } else { :off }
}

var grip = Grip {}

pub live held = @grip.held
pub live fingers = @grip.fingers

pub fn let_fingers_draw(may_draw: Bool) { @grip.turn_switch(may_draw) }

fn pixel_of(event: PointerEvent) -> F64 { F64(sheet_width) / max(event.width, 1.0) }

fn point_of(event: PointerEvent) -> Vec {
  curves.vec(
    (event.x * pixel_of(event)).clamp(0.0, F64(sheet_width)),
    (event.y * pixel_of(event)).clamp(0.0, F64(sheet_height)),
  )
}

pub fn press(event: PointerEvent) {
  claim never uses Drawing.accept

  if event.pen and @grip.fingers == :hidden { let_fingers_draw(false) }

  // The frame round the sheet pans with any press that reaches it.
  if desk.tool == :hand or event.button != 0 { return }
  event.stop_propagation()
  setting = @grip.fingers
  if setting.ignores(event) { return }

  // A palm usually lands before the stylus does, so a touch gives way.
  takes_over = @grip.is_touch and not event.touch
  if @held is not :nothing and event.id != @grip.pointer_id and not takes_over { return }

  demo.stop()
  desk.refresh()
  taken: Held = if desk.tool == :eraser {
    :eraser(Rubbing { last: point_of(event) })
  } else {
    lanes = desk.current.sheet.lanes()
    :pen(Gesture(point_of(event), event.time_stamp, pixel_of(event), lanes: lanes))
  }

  @grip = Grip { held: taken, pointer_id: event.id, is_touch: event.touch, fingers: setting }
  move(event)
}

pub fn move(event: PointerEvent) {
  claim never uses Drawing.accept

  if event.id != @grip.pointer_id or @held is :nothing { return }
  match edit @grip.held {
    :pen(gesture) => gesture.move_to(point_of(event), desk.offered)
    :eraser(rubbing) => rubbing.move_to(point_of(event), desk.current.sheet.ink, pixel_of(event))
    :nothing => {}
  }
}

// What lifting the pen or the eraser does to the drawing.
fn Held.finish(self, edit drawing: Drawing, pen: Pen, time: F64) {
  // It accepts just the guesses that the pen's gesture chose. If that chose none, it inks none.
  claim if self is :pen(gesture) and not gesture.chosen(old drawing.offered()).is_empty() {
    identical(drawing, accepted(old drawing, gesture.chosen(old drawing.offered())))
  } else {
    inks_no_guess(old drawing.sheet.ink, drawing.sheet.ink)
  }

  // A gesture that chose none leaves its own stroke and nothing else, unless it's a sweep.
  claim if self is :pen(gesture) and gesture.chosen(old drawing.offered()).is_empty() {
    if gesture.ends_as_sweep(old drawing.offered()) {
      identical(drawing, old drawing)
    } else {
      identical(drawing.sheet.ink, old drawing.sheet.ink + [gesture.stroke(pen, time)])
    }
  }

  match self {
    :pen(gesture) => {
      chosen = gesture.chosen(drawing.offered())
      if not chosen.is_empty() {
        drawing.accept(chosen)
      } else if not gesture.ends_as_sweep(drawing.offered()) {
        desk.draw_and_guess(edit drawing, gesture.stroke(pen, time))
      }
    }
    :eraser(rubbing) => desk.erase_and_guess(edit drawing, rubbing.rubbed)
    :nothing => {}
  }
}

pub fn lift(event: PointerEvent) {
  if event.id != @grip.pointer_id or @held is :nothing { return }

  // If this finds that the sheet has changed, the gesture is abandoned.
  desk.refresh()
  (lifted, pen) = (replace(edit @grip.held, :nothing), desk.pen)
  desk.change(drawing => lifted.finish(edit drawing, pen, event.time_stamp))
}

pub fn cancel(event: PointerEvent) {
  claim never uses Drawing.accept

  if event.id == @grip.pointer_id { abandon() }
}

pub fn abandon() { @grip.held = :nothing }
