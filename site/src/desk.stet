// The page's state: the drawing, and the pen that's in hand.
import storage
import ./drawing { Drawing }
import ./guesser
import ./pointer
import ./saved { Sketchbook }
import ./stroke { Guess, Pen, Stroke }
import ./subjects { Subject }

pub type Tool = pen | eraser | hand

live sketchbook = storage.slot("sketchbook", Sketchbook {}, on.outside_change: catch_up())

var drawings: List<Drawing> = Subject.all.map(one => opened(one, @sketchbook.value))
pub var subject = Subject.fish
pub var tool = Tool.pen
pub var pen = Pen {}

pub live current = @drawings[Int(@subject)]
pub live offered: List<Guess> = @current.offered()
pub live is_untouched = @current.sheet.ink.all(stroke => stroke.origin == :printed)

fn opened(sheet: Subject, book: Sketchbook) -> Drawing {
  Drawing(sheet.outlines() + book.ink_of(sheet.name))
}

// A sheet that another tab has changed starts a new history, or Undo would erase that tab's work.
fn catch_up() {
  for sheet in Subject.all {
    latest = opened(sheet, @sketchbook.value)
    if latest.sheet.ink == @drawings[Int(sheet)].sheet.ink { continue }
    if sheet == @subject { pointer.abandon() }
    @drawings[Int(sheet)] = latest
  }
}

fn change(make_change: fn(edit Drawing)) {
  make_change(edit @drawings[Int(@subject)])
  (name, strokes) = (@subject.name, saved.pack(@current.sheet.ink))
  @sketchbook.change(book => book.sheets[name] = copy strokes)
}

fn guess_ahead(edit drawing: Drawing) {
  if guesser.propose(drawing.sheet.ink) is some(proposal) { drawing.suggest(proposal) }
}

pub fn draw(stroke: Stroke) {
  change(drawing => {
    drawing.draw(stroke)
    guess_ahead(edit drawing)
  })
}

pub fn erase(positions: [Int]) {
  if positions.is_empty() { return }
  change(drawing => {
    drawing.erase(positions)
    guess_ahead(edit drawing)
  })
}

pub fn accept(chosen: [Int]) { change(drawing => drawing.accept(chosen)) }

pub fn dismiss() { change(drawing => drawing.dismiss()) }

pub fn undo() { change(drawing => drawing.undo()) }

pub fn redo() { change(drawing => drawing.redo()) }

pub fn turn_to(picked: Subject) { @subject = picked }

pub fn pick_tool(picked: Tool) { @tool = picked }

pub fn pick_pen(picked: Pen) {
  @pen = picked
  @tool = :pen
}
