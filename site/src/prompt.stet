// The line under the sheet, which says what can be done next.
import widgets/shortcuts { KeyCaps }
import ./commands
import ./desk

live advice: Text = match desk.tool {
  :eraser => "Rub over your own strokes to take them out."
  :hand => "Zoom in, then drag the sheet to move it."
  :pen if desk.offered.is_empty() => "Draw the same small mark three times in a row."
  :pen => "{desk.offered.size.with_noun("guess", "guesses")} ahead. Drag along to accept, or keep drawing."
}

pub view Prompt() {
  live has_guesses = not desk.offered.is_empty()

  <div class="prompt">
    <p role="status">{@advice}</p>
    <button
      class="ghost"
      aria-label="Dismiss"
      disabled={not @has_guesses}
      on.click={commands.run(:dismiss)}
    >
      "Dismiss" <KeyCaps keys="escape"/>
    </button>
    <button
      class="primary"
      aria-label="Accept all"
      disabled={not @has_guesses}
      on.click={commands.run(:accept_all)}
    >
      "Accept all" <KeyCaps keys="a"/>
    </button>
  </div>
}
