// The page's state: the drawing, and the pen that's in hand.
import ./drawing { Drawing }
import ./guesser
import ./stroke { Guess, Pen, Stroke }

pub var current = Drawing([])
pub var pen = Pen {}

pub live offered: List<Guess> = @current.offered()

pub fn draw(stroke: Stroke) {
  @current.draw(stroke)
  if guesser.propose(@current.sheet.ink) is some(proposal) { @current.suggest(proposal) }
}

pub fn accept(chosen: [Int]) { @current.accept(chosen) }
