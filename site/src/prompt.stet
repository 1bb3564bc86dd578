// The line under the sheet, which says what can be done next.
import icons { Icon }
import widgets/shortcuts { KeyCaps }
import ./commands
import ./desk
import ./drawing { Sheet }
import ./offer

live advice: Text = match desk.tool {
  :eraser => "Rub over your own strokes to take them out."
  :hand => "Zoom in, then drag the sheet to move it."
  :pen if desk.offered.is_empty() => how_to_get_guesses(desk.current.sheet)
  :pen => what_is_offered(desk.current.sheet, desk.offered.size)
}

fn how_to_get_guesses(sheet: Sheet) -> Text {
  latest = sheet.ink.last_where(stroke => stroke.origin != :printed)
    else return "Draw the same small mark three times in a row."
  if not latest.is_by_hand() {
    return "Start another row beside that one. Two repeats are usually enough."
  }

  if sheet.ends_at_outline {
    return "The row has reached an outline. Start another beside it."
  }

  match offer.times_drawn(sheet.ink, latest) {
    1 => "That's one. Draw two more like it, in a row."
    2 => "That's two. One more, and the pen can guess."
    else => "Keep going. The pen is watching for an even row."
  }
}

fn what_is_offered(sheet: Sheet, count: Int) -> Text {
  extent = if sheet.ends_at_outline and count == sheet.row.size {
    "up to the outline"
  } else {
    "ahead"
  }

  gesture = if count == 1 { "Tap it" } else { "Drag along them" }
  "{count.with_noun("guess", "guesses")} {extent}. {gesture} to accept, or keep drawing."
}

pub view Prompt() {
  <div class="prompt" tabindex="-1">
    <p role="status">{@advice}</p>
    if not desk.offered.is_empty() {
      <button class="ghost" aria-label="Dismiss" on.click={commands.run(:dismiss)}>
        "Dismiss" <KeyCaps keys="escape"/>
      </button>
      <button class="primary" aria-label="Accept all" on.click={commands.run(:accept_all)}>
        "Accept all" <KeyCaps keys="a"/>
      </button>
    } else if desk.is_untouched {
      <button class="primary" on.click={commands.run(:show_me)}>
        <Icon name={icons.play}/>"Show me"
      </button>
    }
  </div>
}
