// All that a button or a key can do.
import widgets/shortcuts
import ./demo
import ./desk { Tool }
import ./pointer
import ./subjects { Subject }

pub type Command = accept_all | show_me | dismiss | undo | redo | pick(Tool) | turn_to(Subject)

pub const with_keys: List<shortcuts.Command<Command>> = [
  shortcuts.Command { id: :accept_all, label: "Accept all the guesses", keys: "a" },
  shortcuts.Command { id: :dismiss, label: "Dismiss the guesses", keys: "escape" },
  shortcuts.Command { id: :undo, label: "Undo", keys: "mod+z" },
  shortcuts.Command { id: :redo, label: "Redo", keys: "mod+shift+z" },
  shortcuts.Command { id: :pick(:pen), label: "Pen", keys: "p" },
  shortcuts.Command { id: :pick(:eraser), label: "Eraser", keys: "e" },
  shortcuts.Command { id: :pick(:hand), label: "Move the sheet", keys: "m" },
]

pub fn run(command: Command) {
  // A gesture that's under way was aimed at the sheet as it was.
  pointer.abandon()
  demo.stop()
  match command {
    :accept_all => desk.accept(List.filled_by(desk.offered.size, i => i))
    :show_me => demo.play()
    :dismiss => desk.dismiss()
    :undo => desk.undo()
    :redo => desk.redo()
    :pick(tool) => desk.pick_tool(tool)
    :turn_to(subject) => desk.turn_to(subject)
  }
}
