import ./doodles { more_scales, nth_scale, position_of }
import ./fill
import ./geometry { Line }
import ./matching
import ./resizing { Change }
import ./stroke { Stroke }
import ./swatch { Swatch }

type Position = Int where -1 <= it <= 14

type Step =
  | start_row
  | start_fill
  | accept([Position; 2])
  | erase(Position)
  | resize(Change)
  | dismiss
  | undo
  | redo

// A sheet, as the positions of its scales along the row.
data Model {
  ink: List<Int> = [],
  // The size of each scale of the ink, and of the guesses, as a percentage.
  sizes: List<Int> = [],
  percent: Int = 100,
  row: List<Int> = [],
  is_fill: Bool = false,
  // A row that's off the sheet only shows at 100%, and is hidden at any other size.
  is_off_sheet: Bool = false,
  hidden: List<Int> = [],
}

fn size_of(scale: Stroke) -> Int { (scale.line.bounds.right - scale.line.bounds.left) / 3 }

fn model_of(drawing: Drawing) -> Model {
  expect drawing.sheet.guesses.all(guess => size_of(guess.strokes[0]) == drawing.sheet.percent)
  Model {
    ink: drawing.sheet.ink.map(position_of),
    sizes: drawing.sheet.ink.map(size_of),
    percent: drawing.sheet.percent,
    is_off_sheet: drawing.sheet.first_offer is some(first)
      and not first.ink[first.ink.size - 1].line.bounds.is_on_sheet(),
    hidden: drawing.sheet.left_out.map(number => 3 + number),
    row: drawing.sheet.guesses.map(guess => position_of(guess.strokes[0])),
    is_fill: drawing.sheet.is_fill(),
  }
}

// Every sheet that undo and redo can reach, and which of them is showing.
data Timeline { sheets: List<Model> = [Model {}], now: Int = 0 }

fn Timeline.add(edit self, sheet: Model) {
  @sheets.truncate(@now + 1)
  @sheets.push(sheet)
  @now += 1
}

fn Timeline.follow(edit self, step: Step, y: F64) {
  sheet = copy @sheets[@now]
  match step {
    :start_row => {
      for count in 1..=3 {
        @add(Model {
          ink: sheet.ink + [0, 1, 2][..count],
          sizes: sheet.sizes + List.filled(count, 100),
        })
      }

      @sheets[@now].is_off_sheet = not (0.0 < y < 8000.0)
      @sheets[@now].row = List.filled_by(15, i => 3 + i)
    }
    :start_fill => {
      @follow(:start_row, y)
      @sheets[@now].is_fill = true
      if y > 8000.0 { @sheets[@now].row.clear() }
    }
    :accept(chosen) => {
      offered =
        List.filled_by(if sheet.is_fill { sheet.row.size } else { min(sheet.row.size, 12) }, i => i)
      batch = offered.filter(i => chosen.any(one => one == i)).map(i => sheet.row[i])
      if batch.is_empty() { return }
      @add(Model {
        ..sheet,
        ink: sheet.ink + batch,
        sizes: sheet.sizes + List.filled(batch.size, sheet.percent),
        row: sheet.row.filter(one => not batch.has(one)),
      })
    }
    :erase(at) => {
      kept = List.filled_by(sheet.ink.size, i => i).filter(i => i != at)
      @add(Model { ink: kept.map(i => sheet.ink[i]), sizes: kept.map(i => sheet.sizes[i]) })
    }
    :resize(change) => {
      (percent, waiting) =
        (sheet.percent + if change == :larger { 10 } else { -10 }, sheet.row + sheet.hidden)
      if waiting.is_empty() or percent < 50 or percent > 150 { return }
      @sheets[@now] = if sheet.is_off_sheet and percent != 100 {
        Model { ..sheet, percent, row: [], hidden: waiting }
      } else {
        Model { ..sheet, percent, row: waiting, hidden: [] }
      }
    }
    :dismiss => @sheets[@now] = Model { ink: sheet.ink, sizes: sheet.sizes }
    :undo => @now = max(@now - 1, 0)
    :redo => @now = min(@now + 1, @sheets.size - 1)
  }
}

// A fill of the same 15 scales that the row's guesses are.
fn fill_of_scales(drawn: Int, y: F64) -> fill.Proposal {
  row = more_scales(15, y: y)
  repeats = matching.repeats_of(row.run)
  found = Swatch { drawn, run: row.run, in_run: repeats, own: repeats, beside: repeats, apart: 0.0 }
  stops = [found.start()] + row.guesses.map(guess => guess.strokes[0].line.points[0])
  fill.Proposal {
    swatch: found,
    guesses: row.guesses,
    ways: List.filled_by(15, i => Line(stops[i..=i + 1])),
  }
}

// Each row is started at its own height, so that no earlier stroke is in its way.
fn take_step(edit drawing: Drawing, step: Step, y: F64) {
  match step {
    :start_row => {
      for i in 0..3 { drawing.draw(nth_scale(i, y: y)) }
      drawing.suggest(more_scales(15, y: y))
    }
    :start_fill => {
      take_step(edit drawing, :start_row, y)
      drawing.offer_fill(fill_of_scales(drawing.sheet.ink.size, y))
    }
    :accept(chosen) => drawing.accept(chosen.map(one => Int(one)))
    :erase(at) => drawing.erase([at])
    :resize(change) => drawing.resize(change)
    :dismiss => drawing.dismiss()
    :undo => drawing.undo()
    :redo => drawing.redo()
  }
}

type Steps = List<Step> where it.size <= 60

test "any history agrees with a plain list of sheets, all the way back" (steps: Steps) {
  var drawing = Drawing([]), timeline = Timeline {}
  for i, step in [Step.start_row] + steps + List.filled(3 * steps.size + 4, Step.undo) {
    take_step(edit drawing, step, 300.0 * F64(i))
    timeline.follow(step, 300.0 * F64(i))
    expect model_of(drawing) == timeline.sheets[timeline.now]
    expect drawing.can_undo() == (timeline.now > 0)
    expect drawing.can_redo() == (timeline.now < timeline.sheets.size - 1)
  }
}

test "the last 200 batches come off one at a time, and earlier ones stay" {
  var drawing = Drawing(List.filled_by(3, i => nth_scale(i)))
  drawing.suggest(more_scales(210))
  for _ in 0..205 { drawing.accept([0]) }
  for left in reverse 5..205 {
    drawing.undo()
    expect model_of(drawing).ink == List.filled_by(3 + left, i => i)
  }

  expect not drawing.can_undo()
}
