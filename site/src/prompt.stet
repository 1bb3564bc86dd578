// The line under the sheet, which says what can be done next.
import icons { Icon }
import widgets/shortcuts { KeyCaps }
import ./commands
import ./desk
import ./drawing { Sheet }
import ./offer

live advice: Text = match desk.tool {
  _ if desk.has_just_asked and not desk.can_fill =>
    "To fill the area, draw a row of marks, then start a second row beside it."
  :pen if desk.has_offer and desk.offered.is_empty() => how_to_make_room(desk.current.sheet)
  _ if desk.shows_fill and (desk.has_just_asked or desk.tool == :pen) =>
    what_is_filled(desk.current.sheet)
  :eraser => "Rub over your own strokes to take them out."
  :hand => "Zoom in, then drag the sheet to move it."
  :pen if not desk.offered.is_empty() =>
    what_is_offered(desk.current.sheet, desk.offered.size, desk.can_fill)
  :pen if desk.can_fill => "Two rows are enough. Fill the area, or keep drawing."
  :pen => how_to_get_guesses(desk.current.sheet)
}

fn how_to_get_guesses(sheet: Sheet) -> Text {
  latest = sheet.ink.last_where(stroke => stroke.origin != :printed)
    else return "Draw the same small mark three times in a row."
  if not latest.is_by_hand() {
    return "Start another row beside that one. Two repeats are usually enough."
  }

  if sheet.ends_at_outline() {
    return "The row has reached an outline. Start another beside it."
  }

  match offer.times_drawn(sheet.ink, latest) {
    1 => "That's one. Draw two more like it, in a row."
    2 => "That's two. One more, and the pen can guess."
    else => "Keep going. The pen is watching for an even row."
  }
}

fn how_to_make_room(sheet: Sheet) -> Text {
  "No guess has room at this size. Try {if sheet.percent > 100 { "Smaller" } else { "Larger" }}."
}

fn what_is_offered(sheet: Sheet, count: Int, can_fill: Bool) -> Text {
  extent = if count == sheet.guesses.size and not sheet.left_out.is_empty() {
    "with room at this size"
  } else if sheet.ends_at_outline() and count == sheet.guesses.size {
    "up to the outline"
  } else {
    "ahead"
  }

  gesture = if count == 1 { "Tap it" } else { "Drag along them" }
  otherwise = if can_fill { "fill the area" } else { "keep drawing" }
  "{count.with_noun("guess", "guesses")} {extent}. {gesture} to accept, or {otherwise}."
}

fn what_is_filled(sheet: Sheet) -> Text {
  (count, has_more) = (sheet.guesses.size, sheet.has_more())
  if count == 0 {
    return if has_more {
      "There are more to come. Fill the area again."
    } else {
      "The area is full."
    }
  }

  extent = if has_more {
    "nearby, and there are more"
  } else if not sheet.left_out.is_empty() {
    "with room at this size"
  } else {
    "to fill the area"
  }

  gesture = if count == 1 { "Tap it" } else { "Drag along a row" }
  "{count.with_noun("guess", "guesses")} {extent}. {gesture} to accept."
}

pub view Prompt() {
  <div class="prompt" tabindex="-1">
    <p role="status">{@advice}</p>
    if not desk.offered.is_empty() {
      <button class="ghost" aria-label="Dismiss" on.click={commands.run(:dismiss)}>
        "Dismiss" <KeyCaps keys="escape"/>
      </button>
      <button class="primary" aria-label="Accept all" on.click={commands.run(:accept_all)}>
        "Accept all" <KeyCaps keys="a"/>
      </button>
    } else if desk.is_untouched {
      <button class="primary" on.click={commands.run(:show_me)}>
        <Icon name={icons.play}/>"Show me"
      </button>
    }
    <button
      class={
        if not desk.can_fill {
          "ghost"
        } else if desk.offered.is_empty() {
          "primary"
        } else {
          "ready"
        }
      }
      aria-label="Fill the area"
      on.click={commands.run(:fill)}
    >
      "Fill the area" <KeyCaps keys="f"/>
    </button>
  </div>
}
