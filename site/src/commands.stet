// All that a button or a key can do.
import browser
import widgets/shortcuts
import widgets/toasts
import ./demo
import ./desk { Tool }
import ./export
import ./pointer
import ./subjects { Subject }

pub type Command =
  | accept_all
  | clear
  | download
  | show_me
  | dismiss
  | undo
  | redo
  | pick(Tool)
  | turn_to(Subject)

pub const with_keys: List<shortcuts.Command<Command>> = [
  shortcuts.Command { id: :accept_all, label: "Accept all the guesses", keys: "a" },
  shortcuts.Command { id: :dismiss, label: "Dismiss the guesses", keys: "escape" },
  shortcuts.Command { id: :undo, label: "Undo", keys: "mod+z" },
  shortcuts.Command { id: :redo, label: "Redo", keys: "mod+shift+z" },
  shortcuts.Command { id: :pick(:pen), label: "Pen", keys: "p" },
  shortcuts.Command { id: :pick(:eraser), label: "Eraser", keys: "e" },
  shortcuts.Command { id: :pick(:hand), label: "Move the sheet", keys: "m" },
]

fn clear() {
  ink = desk.current.sheet.ink
  desk.erase(List.filled_by(ink.size, i => i).filter(i => ink[i].origin != :printed))
  toasts.show("The sheet is clear. Undo brings your work back.")
}

fn download() {
  picture = export.svg(desk.subject.washes(), desk.current.sheet.ink)
  Files.download(File([picture], "{desk.subject.label.lower_ascii()}.svg"))
}

pub fn run(command: Command) {
  // A gesture that's under way was aimed at the sheet as it was.
  pointer.abandon()
  demo.stop()
  match command {
    :accept_all => desk.accept(List.filled_by(desk.offered.size, i => i))
    :clear => clear()
    :download => download()
    :show_me => demo.play()
    :dismiss => desk.dismiss()
    :undo => desk.undo()
    :redo => desk.redo()
    :pick(tool) => desk.pick_tool(tool)
    :turn_to(subject) => desk.turn_to(subject)
  }
}
