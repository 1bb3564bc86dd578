// Turns the pointer's events into gestures. The drawing only changes when one is finished.
import ./curves { Vec }
import ./demo
import ./desk
import ./drawing { Drawing, inks_no_guess }
import ./geometry { sheet_height, sheet_width }
import ./gesture { Gesture, Rubbing }
import ./stroke { Pen }
import ./undoing { accepted }

pub type Held = nothing | pen(Gesture) | eraser(Rubbing)

pub var held = Held.nothing

// Only the pointer that began a gesture can go on with it, so a resting palm draws nothing.
var pointer_id = 0
var is_touch = false

fn pixel_of(event: PointerEvent) -> F64 { F64(sheet_width) / max(event.width, 1.0) }

fn point_of(event: PointerEvent) -> Vec {
  curves.vec(
    (event.x * pixel_of(event)).clamp(0.0, F64(sheet_width)),
    (event.y * pixel_of(event)).clamp(0.0, F64(sheet_height)),
  )
}

pub fn press(event: PointerEvent) {
  claim never uses Drawing.accept

  // The frame round the sheet pans with any press that reaches it.
  if desk.tool == :hand or event.button != 0 { return }
  event.stop_propagation()

  // A palm usually lands before the stylus does, so a touch gives way.
  takes_over = @is_touch and not event.touch
  if @held is not :nothing and event.id != @pointer_id and not takes_over { return }

  demo.stop()
  desk.refresh()
  (@pointer_id, @is_touch) = (event.id, event.touch)
  @held = if desk.tool == :eraser {
    :eraser(Rubbing { last: point_of(event) })
  } else {
    :pen(Gesture(point_of(event), event.time_stamp, pixel_of(event)))
  }

  move(event)
}

pub fn move(event: PointerEvent) {
  claim never uses Drawing.accept

  if event.id != @pointer_id or @held is :nothing { return }
  match edit @held {
    :pen(gesture) => gesture.move_to(point_of(event), desk.offered)
    :eraser(rubbing) => rubbing.move_to(point_of(event), desk.current.sheet.ink, pixel_of(event))
    :nothing => {}
  }
}

// What lifting the pen or the eraser does to the drawing.
fn Held.finish(self, edit drawing: Drawing, pen: Pen, time: F64) {
  // It accepts just the guesses that the pen's gesture chose. If that chose none, it inks none.
  claim if self is :pen(gesture) and not gesture.chosen(old drawing.offered()).is_empty() {
    identical(drawing, accepted(old drawing, gesture.chosen(old drawing.offered())))
  } else {
    inks_no_guess(old drawing.sheet.ink, drawing.sheet.ink)
  }

  // A gesture that chose none leaves its own stroke, and nothing else.
  claim if self is :pen(gesture) and gesture.chosen(old drawing.offered()).is_empty() {
    identical(drawing.sheet.ink, old drawing.sheet.ink + [gesture.stroke(pen, time)])
  }

  match self {
    :pen(gesture) => {
      chosen = gesture.chosen(drawing.offered())
      if chosen.is_empty() {
        desk.draw_and_guess(edit drawing, gesture.stroke(pen, time))
      } else {
        drawing.accept(chosen)
      }
    }
    :eraser(rubbing) => desk.erase_and_guess(edit drawing, rubbing.rubbed)
    :nothing => {}
  }
}

pub fn lift(event: PointerEvent) {
  if event.id != @pointer_id or @held is :nothing { return }

  // If this finds that the sheet has changed, the gesture is abandoned.
  desk.refresh()
  (lifted, pen) = (replace(edit @held, :nothing), desk.pen)
  desk.change(drawing => lifted.finish(edit drawing, pen, event.time_stamp))
}

pub fn cancel(event: PointerEvent) {
  claim never uses Drawing.accept

  if event.id == @pointer_id { abandon() }
}

pub fn abandon() { @held = :nothing }
