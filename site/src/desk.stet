// The page's state: the drawing, and the pen that's in hand.
import ./drawing { Drawing }
import ./guesser
import ./stroke { Guess, Pen, Stroke }

pub type Tool = pen | eraser | hand

pub var current = Drawing([])
pub var tool = Tool.pen
pub var pen = Pen {}

pub live offered: List<Guess> = @current.offered()

fn guess_ahead() {
  if guesser.propose(@current.sheet.ink) is some(proposal) { @current.suggest(proposal) }
}

pub fn draw(stroke: Stroke) {
  @current.draw(stroke)
  guess_ahead()
}

pub fn erase(positions: [Int]) {
  if positions.is_empty() { return }
  @current.erase(positions)
  guess_ahead()
}

pub fn accept(chosen: [Int]) { @current.accept(chosen) }

pub fn dismiss() { @current.dismiss() }

pub fn undo() { @current.undo() }

pub fn redo() { @current.redo() }

pub fn pick_tool(picked: Tool) { @tool = picked }

pub fn pick_pen(picked: Pen) {
  @pen = picked
  @tool = :pen
}
