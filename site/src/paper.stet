// The sheet, and all that's drawn on it.
import browser
import extra/gestures { Motion }
import extra/zoomable { Zoomable }
import extra/zoomable/zoom { Extent, Zoom }
import ./curves
import ./demo
import ./desk
import ./geometry { sheet_height, sheet_width }
import ./paths
import ./pointer
import ./stroke { Stroke }

const most_zoom = 6.0

// Zoomable only stops the sheet at the frame's edges as it moves, so this is a move of no distance.
fn fit_to_frame(edit shown: Zoom, width: F64, height: F64) {
  scale = min(width / F64(sheet_width), height / F64(sheet_height))
  across = Extent(width, scale * F64(sheet_width))
  down = Extent(height, scale * F64(sheet_height))
  shown.follow(Motion { x: width / 2.0, y: height / 2.0 }, across, down, most_zoom)
}

// A press that draws doesn't focus the frame, and holding the pen or a palm still opens no menu.
pub view Paper() {
  var shown = Zoom()

  fn watch_size(frame: HTMLElement) {
    ResizeObserver(_ => {
      box = frame.get_bounding_client_rect()
      fit_to_frame(edit @shown, box.width, box.height)
    }).observe(frame)
  }

  <Zoomable
    label="Sheet"
    zoom={edit @shown}
    most={most_zoom}
    fills={true}
    on.mount={watch_size(element)}
  >
    <svg
      id="paper"
      data-tool={desk.tool.name}
      viewBox="0 0 {sheet_width} {sheet_height}"
      role="img"
      aria-label="Your drawing"
      on.mousedown={if desk.tool != :hand { event.prevent_default() }}
      on.contextmenu={
        if pointer.held is not :nothing or pointer.fingers.ignores(event) {
          event.prevent_default()
        }
      }
      on.pointerdown={pointer.press(event)}
      on.pointermove={pointer.move(event)}
      on.pointerup={pointer.lift(event)}
      on.pointercancel={pointer.cancel(event)}
    >
      <Washes/>
      if desk.is_untouched {
        <text class="invitation" x={desk.subject.hint_x} y={desk.subject.hint_y}>
          {desk.subject.hint}
        </text>
      }
      <g class="ink">
        for i, stroke in desk.current.sheet.ink key i { <Mark stroke={stroke}/> }
      </g>
      <SweepCue/>
      <Guesses/>
      <UnderWay/>
      if demo.wet is some(stroke) { <g class="wet"><Mark stroke={stroke}/></g> }
    </svg>
  </Zoomable>
}

pub view Mark(stroke: Stroke, ...path) {
  <path
    class="mark {stroke.origin.name}"
    d={paths.ribbon(stroke)}
    style.color={stroke.pen.color.css}
    stroke-width={paths.edging(stroke)}
    ...
  />
}

view Washes() {
  for i, wash in desk.subject.washes() key i {
    <path d={paths.polyline(wash.curve)} fill={wash.tint.css}/>
  }
}

// Until the artist has accepted something, a dot runs along a row's guesses to show how.
view SweepCue() {
  if not desk.shows_fill
      and desk.offered.size > 1
      and desk.current.sheet.ink.all(stroke => stroke.origin != :guessed) {
    route = curves.through(desk.offered.map(guess => guess.center), 4)
    <path class="cue" d={paths.polyline(route)} pathLength="100"/>
  }
}

view Guesses() {
  live swept: List<Int> = if pointer.held is :pen(gesture) and gesture.is_sweep {
    gesture.chosen(desk.offered)
  } else {
    []
  }

  // A row's guesses fade in one after another. A fill's come all at once, and stay as others are
  // taken.
  fn turn_of(position: Int) -> Int {
    if desk.shows_fill { 0 } else { position }
  }

  <g class="guesses">
    for i, guess in desk.offered key "{turn_of(i)} {guess.center.x} {guess.center.y}" {
      for n, stroke in guess.strokes key n {
        <Mark
          stroke={stroke}
          class.swept={@swept.has(i)}
          style.animation-delay="{turn_of(i) * 25}ms"
        />
      }
    }
  </g>
}

// What the gesture that's under way will do.
view UnderWay() {
  match pointer.held {
    :pen(gesture) if gesture.is_sweep => <path
      class="brush"
      d={paths.polyline(gesture.trail)}
      stroke-width={2.0 * gesture.reach()}
    />
    :pen(gesture) => <g class="wet"><Mark stroke={gesture.stroke(desk.pen, gesture.began)}/></g>
    :eraser(rubbing) => <g class="rubbed">
      for i in rubbing.rubbed { <Mark stroke={desk.current.sheet.ink[i]}/> }
    </g>
    :nothing => {}
  }
}
