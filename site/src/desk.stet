// The page's state: the drawing, and the pen that's in hand.
import storage
import ./drawing { Drawing, inks_no_guess, spared }
import ./filler
import ./guesser
import ./pointer
import ./resizing { Change }
import ./saved { Sketchbook }
import ./stroke { Guess, Pen, Stroke }
import ./subjects { Subject }
import ./swatch
import ./undoing { is_one_step_after }

pub type Tool = pen | eraser | hand

live sketchbook = storage.slot("sketchbook", Sketchbook {}, on.outside_change: catch_up())

var drawings: List<Drawing> = Subject.all.map(one => opened(one, @sketchbook.value))
pub var subject = Subject.fish
pub var tool = Tool.pen
pub var pen = Pen {}

// Whether the last thing that the artist did was to ask for a fill.
pub var has_just_asked = false

pub live current = @drawings[Int(@subject)]
pub live offered: List<Guess> = @current.offered()
pub live shows_fill = @current.sheet.is_fill()
pub live has_offer = not @current.sheet.waiting().is_empty()
pub live is_untouched = @current.sheet.ink.all(stroke => stroke.origin == :printed)
pub live can_fill = swatch.find(@current.sheet.ink) is not none

fn opened(sheet: Subject, book: Sketchbook) -> Drawing {
  Drawing(sheet.outlines() + book.ink_of(sheet.name))
}

// A sheet that another tab has changed starts a new history, or Undo would erase that tab's work.
fn catch_up() {
  for sheet in Subject.all {
    latest = opened(sheet, @sketchbook.value)
    if latest.sheet.ink == @drawings[Int(sheet)].sheet.ink { continue }
    if sheet == @subject { pointer.abandon() }
    @drawings[Int(sheet)] = latest
  }
}

// A tab that was frozen hasn't heard what the others saved meanwhile.
pub fn refresh() { @sketchbook.read_again() }

// Changes the sheet that's showing, and saves it.
pub fn change(make_change: fn(edit Drawing)) {
  refresh()
  @has_just_asked = false
  make_change(edit @drawings[Int(@subject)])
  (name, strokes) = (@subject.name, saved.pack(@current.sheet.ink))
  @sketchbook.change(book => book.sheets[name] = copy strokes)
}

fn guess_ahead(edit drawing: Drawing) {
  if guesser.propose(drawing.sheet.ink) is some(proposal) { drawing.suggest(proposal) }
}

pub fn draw_and_guess(edit drawing: Drawing, stroke: Stroke) {
  proved require stroke.origin == :drawn

  // The guesses that a stroke brings aren't inked, and aren't a step of their own to undo.
  claim identical(drawing.sheet.ink, old drawing.sheet.ink + [stroke])
  claim is_one_step_after(drawing, old drawing)

  drawing.draw(stroke)
  guess_ahead(edit drawing)
}

pub fn erase_and_guess(edit drawing: Drawing, positions: [Int]) {
  spec was = old drawing
  claim inks_no_guess(was.sheet.ink, drawing.sheet.ink)
  claim if positions.is_empty() {
    identical(drawing, was)
  } else {
    identical(drawing.sheet.ink, spared(was.sheet.ink, positions, was.sheet.ink.size))
      and is_one_step_after(drawing, was)
  }

  if positions.is_empty() { return }
  drawing.erase(positions)
  guess_ahead(edit drawing)
}

// Until a second row has been started, this changes nothing.
pub fn offer_fill(edit drawing: Drawing) {
  claim identical(drawing.sheet.ink, old drawing.sheet.ink)
  claim drawing.can_undo() == old drawing.can_undo()
    and drawing.can_redo() == old drawing.can_redo()
  claim if filler.propose(old drawing.sheet.ink) is none { identical(drawing, old drawing) }

  if filler.propose(drawing.sheet.ink) is some(proposal) { drawing.offer_fill(proposal) }
}

// There's nothing to save, since the ink stays as it is.
pub fn ask_for_fill() {
  refresh()
  offer_fill(edit @drawings[Int(@subject)])
  @has_just_asked = true
}

pub fn resize(how: Change) {
  refresh()
  @drawings[Int(@subject)].resize(how)
  @has_just_asked = false
}

pub fn turn_to(picked: Subject) {
  @subject = picked
  @has_just_asked = false
}

pub fn pick_tool(picked: Tool) {
  @tool = picked
  @has_just_asked = false
}

pub fn pick_pen(picked: Pen) {
  @pen = picked
  @tool = :pen
}
