import ./curves { Vec, vec }
import ./desk
import ./doodles { Doodle }
import ./drawing { Drawing }
import ./stroke { Stroke }
import ./subjects { Subject }

// A finished row. `ink` is the whole sheet's, and `spacing` is what the page said of it.
data Filled { ink: List<Stroke>, row: List<Stroke>, spacing: Text, ends_at_outline: Bool }

// Draws the marks, and accepts guesses until there are no more.
fn fill(ink: [Stroke], marks: [Stroke]) -> Filled {
  var drawing = Drawing(ink + marks[..marks.size - 1])
  desk.draw_and_guess(edit drawing, marks[marks.size - 1])
  sheet = drawing.sheet
  guessed = sheet.row.flat_map(guess => guess.strokes)
  Filled {
    ink: sheet.ink + guessed,
    row: marks + guessed,
    spacing: sheet.reading?.spacing else "",
    ends_at_outline: sheet.ends_at_outline,
  }
}

fn gaps_between(points: [Vec]) -> List<F64> { curves.steps_of(points).map(step => step.length()) }

fn box_middle(mark: Stroke) -> Vec {
  bounds = mark.line.bounds
  vec(F64(bounds.left + bounds.right), F64(bounds.top + bounds.bottom)) / 2.0
}

// Where the scales that start each row go, from the fish's back down.
const fish_rows: List<List<(F64, F64)>> = [
  [(4100.0, 2437.0), (4470.0, 2389.0), (4840.0, 2363.0)],
  [(4280.0, 2872.0), (4650.0, 2843.0)],
  [(4100.0, 3346.0), (4470.0, 3321.0)],
  [(4280.0, 3793.0), (4650.0, 3782.0)],
  [(4100.0, 4255.0), (4470.0, 4253.0)],
  [(4280.0, 4715.0), (4650.0, 4721.0)],
  [(4100.0, 5164.0), (4470.0, 5185.0)],
  [(4280.0, 5637.0), (4650.0, 5659.0)],
]

fn fish_scales(places: [(F64, F64)]) -> List<Stroke> {
  places.map(((x, y)) => Stroke(Doodle.scale.at(x, y, size: 400.0, degrees: -90.0).reversed()))
}

// The first row follows the back, and so ends where that does, at the tail.
fn reaches_outline(filled: Filled) -> Bool {
  filled.ends_at_outline or filled.row[filled.row.size - 1].center().x > 8600.0
}

test "the fish's scales keep their spacing, from its back to its belly" {
  var ink = Subject.fish.outlines()
  for places in fish_rows {
    filled = fill(ink, fish_scales(places))
    expect filled.row.size > places.size and reaches_outline(filled)
    for gap in gaps_between(filled.row.map(box_middle)) { expect 275.0 <= gap <= 465.0 }
    ink = filled.ink
  }
}
