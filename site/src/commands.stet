// All that a button or a key can do.
import browser
import widgets/shortcuts
import widgets/toasts
import ./demo
import ./desk { Tool }
import ./drawing { Drawing }
import ./export
import ./pointer
import ./resizing { Change }
import ./subjects { Subject }
import ./undoing { is_one_step_after, redone, undone }

pub type Command =
  | accept_all
  | fill
  | resize(Change)
  | clear
  | download
  | show_me
  | dismiss
  | undo
  | redo
  | pick(Tool)
  | turn_to(Subject)

pub const with_keys: List<shortcuts.Command<Command>> = [
  shortcuts.Command { id: :accept_all, label: "Accept all the guesses", keys: "a" },
  shortcuts.Command { id: :fill, label: "Fill the area", keys: "f" },
  shortcuts.Command { id: :resize(:smaller), label: "Smaller guesses", keys: "[" },
  shortcuts.Command { id: :resize(:larger), label: "Larger guesses", keys: "]" },
  shortcuts.Command { id: :dismiss, label: "Dismiss the guesses", keys: "escape" },
  shortcuts.Command { id: :undo, label: "Undo", keys: "mod+z" },
  shortcuts.Command { id: :redo, label: "Redo", keys: "mod+shift+z" },
  shortcuts.Command { id: :pick(:pen), label: "Pen", keys: "p" },
  shortcuts.Command { id: :pick(:eraser), label: "Eraser", keys: "e" },
  shortcuts.Command { id: :pick(:hand), label: "Move the sheet", keys: "m" },
]

// The only key that accepts guesses is A.
claim every shortcut in with_keys { (shortcut.id is :accept_all) == (shortcut.keys == "a") }

// What a command does to the drawing.
fn Command.apply_to(self, edit drawing: Drawing) {
  spec was = old drawing
  claim match self {
    :accept_all =>
      identical(drawing.sheet.ink, was.sheet.ink + was.offered().flat_map(guess => guess.strokes))
    :undo => identical(drawing, undone(was))
    :redo => identical(drawing, redone(was))
    :clear => every stroke in drawing.sheet.ink { stroke.origin == :printed }
    else => identical(drawing.sheet.ink, was.sheet.ink)
  }

  claim if self is :accept_all and not was.offered().is_empty() { is_one_step_after(drawing, was) }

  match self {
    :accept_all => {
      all = List.filled_by(drawing.offered().size, i => i)
      prove every i in 0..all.size { all[i] == i and all.has(i) }
      drawing.accept(all)
    }
    :clear => {
      ink = drawing.sheet.ink
      own = List.filled_by(ink.size, i => i).filter(i => ink[i].origin != :printed)
      desk.erase_and_guess(edit drawing, own)
    }
    :dismiss => drawing.dismiss()
    :undo => drawing.undo()
    :redo => drawing.redo()
    :fill | :resize(_) | :download | :show_me | :pick(_) | :turn_to(_) => {}
  }
}

fn download() {
  picture = export.svg(desk.subject.washes(), desk.current.sheet.ink)
  Files.download(File([picture], "{desk.subject.label.lower_ascii()}.svg"))
}

pub fn run(command: Command) {
  // A press that resizes nothing mustn't stop a stroke or "Show me" either.
  if command is :resize(change) and not desk.current.can_resize(change) { return }

  // A gesture that's under way was aimed at the sheet as it was.
  if command is not (:pick(_) | :download) { pointer.abandon() }
  demo.stop()
  match command {
    :accept_all | :clear | :dismiss | :undo | :redo =>
      desk.change(drawing => command.apply_to(edit drawing))
    :fill => desk.ask_for_fill()
    :resize(change) => desk.resize(change)
    :download => download()
    :show_me => demo.play()
    :pick(tool) => desk.pick_tool(tool)
    :turn_to(subject) => desk.turn_to(subject)
  }

  if command is :clear {
    toasts.show("The sheet is clear. Undo brings your work back.")
  }
}

pub fn run_by_key(command: Command, event: KeyEvent) {
  // A key that's held down would accept each dozen before it could be seen.
  if event.repeat and command is not (:undo | :redo) { return }

  // Before the pen has lifted, these would throw its stroke away.
  if command is (:accept_all | :fill | :resize(_)) and pointer.held is not :nothing { return }
  run(command)
}
