// The page's state: the drawing, and the pen that's in hand.
import ./drawing { Drawing }
import ./guesser
import ./stroke { Guess, Pen, Stroke }
import ./subjects { Subject }

pub type Tool = pen | eraser | hand

var drawings: List<Drawing> = Subject.all.map(one => Drawing(one.outlines()))
pub var subject = Subject.fish
pub var tool = Tool.pen
pub var pen = Pen {}

pub live current = @drawings[Int(@subject)]
pub live offered: List<Guess> = @current.offered()
pub live is_untouched = @current.sheet.ink.all(stroke => stroke.origin == :printed)

fn change(make_change: fn(edit Drawing)) { make_change(edit @drawings[Int(@subject)]) }

fn guess_ahead(edit drawing: Drawing) {
  if guesser.propose(drawing.sheet.ink) is some(proposal) { drawing.suggest(proposal) }
}

pub fn draw(stroke: Stroke) {
  change(drawing => {
    drawing.draw(stroke)
    guess_ahead(edit drawing)
  })
}

pub fn erase(positions: [Int]) {
  if positions.is_empty() { return }
  change(drawing => {
    drawing.erase(positions)
    guess_ahead(edit drawing)
  })
}

pub fn accept(chosen: [Int]) { change(drawing => drawing.accept(chosen)) }

pub fn dismiss() { change(drawing => drawing.dismiss()) }

pub fn undo() { change(drawing => drawing.undo()) }

pub fn redo() { change(drawing => drawing.redo()) }

pub fn turn_to(picked: Subject) { @subject = picked }

pub fn pick_tool(picked: Tool) { @tool = picked }

pub fn pick_pen(picked: Pen) {
  @pen = picked
  @tool = :pen
}
