// The notes beside the sheet.
import ./desk
import ./tally { Tally }

pub view Savings(edit shows_share: Bool) {
  live counted = Tally(desk.current.sheet.ink)

  <section class="savings">
    <h2>"Work saved"</h2>
    <p><strong>"{@counted.percent_saved()}%"</strong> " of the strokes"</p>
    <div class="share"><div style.width="{@counted.percent_saved()}%"></div></div>
    <dl>
      <div><dt>"You drew"</dt><dd>{@counted.by_hand.with_commas()}</dd></div>
      <div><dt>"The pen drew"</dt><dd>{@counted.by_pen.with_commas()}</dd></div>
      <div><dt>"At your pace, that's"</dt><dd>{@counted.time_saved()}</dd></div>
    </dl>
    <label>
      <input type="checkbox" role="switch" checked={edit @shows_share}/>"Show the pen's share"
    </label>
  </section>
}
