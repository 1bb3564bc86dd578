// The page's state: the drawing, and the pen that's in hand.
import ./drawing { Drawing }
import ./stroke { Pen, Stroke }

pub var current = Drawing([])
pub var pen = Pen {}

pub fn draw(stroke: Stroke) { @current.draw(stroke) }
