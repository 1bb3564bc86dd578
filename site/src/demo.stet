// "Show me" starts a row. It leaves the guesses for the artist to accept.
import ./desk
import ./drawing { Drawing }
import ./lessons
import ./stroke { Pen, Stroke }

const frames_per_stroke = 20
const frame_millis = 25

pub var wet: Stroke? = none

pub action play() {
  skip if running

  claim never uses Drawing.accept

  for step in lessons.steps_for(desk.subject) {
    pen = Pen { color: step.color }
    desk.pick_pen(pen)
    for frame in 1..=frames_per_stroke {
      @wet = Stroke(step.curve[..(step.curve.size * frame).ceil_div(frames_per_stroke)], pen: pen)
      await sleep(Duration.from_ms(frame_millis))
    }

    @wet = none
    stroke = Stroke(step.curve, pen: pen, millis: frames_per_stroke * frame_millis)
    desk.change(drawing => desk.draw_and_guess(edit drawing, stroke))
    await sleep(150ms)
  }
}

pub fn stop() {
  play.stop()
  @wet = none
}
