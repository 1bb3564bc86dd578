// What undo and redo do over several steps. Only claims use this file.
import ./drawing { Drawing }

pub fn undone(take drawing: Drawing) -> Drawing {
  drawing.undo()
  drawing
}

pub fn redone(take drawing: Drawing) -> Drawing {
  drawing.redo()
  drawing
}

pub fn accepted(take drawing: Drawing, chosen: [Int]) -> Drawing {
  drawing.accept(chosen)
  drawing
}

fn dismissed(take drawing: Drawing) -> Drawing {
  drawing.dismiss()
  drawing
}

// One undo brings back the earlier sheet, a second does what one would have done then, and nothing
// that had been undone can be redone.
pub spec fn is_one_step_after(later: Drawing, earlier: Drawing) -> Bool {
  later.can_undo()
    and not later.can_redo()
    and identical(undone(later).sheet, earlier.sheet)
    and undone(later).can_undo() == earlier.can_undo()
    and identical(undone(undone(later)).sheet, undone(earlier).sheet)
}

// The history comes back too, so this holds for any number of undos and as many redos.
pub proof fn undo_and_redo_cancel_out(start: Drawing) {
  claim if start.can_undo() {
    undone(start).can_redo() and identical(redone(undone(start)), start)
  } else {
    identical(undone(start), start)
  }

  claim if start.can_redo() {
    redone(start).can_undo() and identical(undone(redone(start)), start)
  } else {
    identical(redone(start), start)
  }
}

spec fn is_offered(drawing: Drawing, chosen: [Int]) -> Bool {
  any i in chosen { 0 <= i < drawing.offered().size }
}

pub proof fn two_batches_come_off_in_turn(start: Drawing, first: [Int], second: [Int]) {
  spec after_first = accepted(start, first)
  spec after_second = accepted(after_first, second)

  require is_offered(start, first), is_offered(after_first, second)

  claim identical(undone(after_second).sheet, after_first.sheet)
  claim identical(undone(undone(after_second)).sheet, start.sheet)
}

pub proof fn dismissing_is_not_a_step(start: Drawing, chosen: [Int]) {
  require is_offered(start, chosen)
  claim identical(undone(dismissed(accepted(start, chosen))).sheet, start.sheet)
}
