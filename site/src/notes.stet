// The notes beside the sheet.
import ./desk
import ./geometry { Bounds }
import ./paper { Mark }
import ./pointer
import ./stroke { Stroke }
import ./tally { Tally }

// It appears during a stylus's first stroke, so it has to be where it can't move the sheet.
pub view FingerSwitch() {
  if pointer.fingers != :hidden {
    <section class="fingers">
      <label>
        <input
          type="checkbox"
          role="switch"
          checked={pointer.fingers == :on}
          on.change={pointer.let_fingers_draw(checked)}
        />
        "Fingers draw"
      </label>
    </section>
  }
}

pub view Savings(edit shows_share: Bool) {
  live counted = Tally(desk.current.sheet.ink)

  <section class="savings">
    <h2>"Work saved"</h2>
    <p><strong>"{@counted.percent_saved()}%"</strong> " of the strokes"</p>
    <div class="share"><div style.width="{@counted.percent_saved()}%"></div></div>
    <dl>
      <div><dt>"Drawn by hand"</dt><dd>{@counted.by_hand.with_commas()}</dd></div>
      <div><dt>"Drawn by the pen"</dt><dd>{@counted.by_pen.with_commas()}</dd></div>
      <div><dt>"Time saved, at your pace"</dt><dd>{@counted.time_saved()}</dd></div>
    </dl>
    <label>
      <input type="checkbox" role="switch" checked={edit @shows_share}/>"Show the pen's share"
    </label>
  </section>
}

pub view Noticed() {
  <section class="noticed">
    <h2>"What the pen sees"</h2>
    if desk.current.sheet.reading() is some(reading) and not desk.offered.is_empty() {
      <Sample strokes={reading.sample}/>
      <dl>
        <div><dt>"Pattern"</dt><dd>{reading.pattern}</dd></div>
        <div><dt>"Course"</dt><dd>{reading.course}</dd></div>
        <div><dt>"Spacing"</dt><dd>{reading.spacing}</dd></div>
        <div><dt>"Size"</dt><dd>{reading.size}</dd></div>
        <div><dt>"Angle"</dt><dd>{reading.angle}</dd></div>
      </dl>
    } else {
      <p>"No row to carry on just now. Try marks that:"</p>
      <ul>
        <li>"run along an outline"</li>
        <li>"take turns, like o – o – o –"</li>
        <li>"grow, shrink or spin"</li>
        <li>"curl round into a wreath"</li>
        <li>"sit beside an earlier row"</li>
      </ul>
    }
  </section>
}

view Sample(strokes: [Stroke]) {
  bounds = Bounds.around(strokes.flat_map(stroke => stroke.line.points))
  (width, height) = (bounds.right - bounds.left, bounds.bottom - bounds.top)

  <svg
    viewBox="{bounds.left - 120} {bounds.top - 120} {width + 240} {height + 240}"
    role="img"
    aria-label="Your latest marks"
  >
    for i, stroke in strokes key i { <Mark stroke={stroke}/> }
  </svg>
}
