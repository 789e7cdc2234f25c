// The block that's on the bench, and the steps that every move goes through. Each of this file's
// parts has the state and the commands of one other subject.
import router
import storage
import worker
import extra/undo as versions
import ./cursor
import ./notebook { Entry, Notebook }
import ./rules/advice { Advice, Cause, advice_for }
import ./rules/dig { Dig, Marking }
import ./rules/marks { Mark, mark_of, read_marks, write_marks }
import ./rules/puzzle { Puzzle }
import ./rules/stroke { Spot, Stroke, toggled }
import ./specimen { Specimen }

// Saving comes before opening, since the first block may be the last that was played.
part game/saving, game/opening, game/dragging, game/buttons, game/advising, game/undoing

// This is none while the block is being scanned.
pub var dig: Dig? = none

// A drag that's under way may yet be canceled, so it doesn't finish the dig.
pub live is_finished = @drag is none and @dig?.is_solved() == true

// A move that's made all at once, unlike a drag.
fn change(make_change: fn(edit Dig), allows_auto_rock: Bool = true) {
  catch_up_and_end_drag()
  if @is_finished { return }
  var changed = @dig else return
  before = changed.marking()
  make_change(edit changed)
  @dig = changed
  record_step(before, allows_auto_rock: allows_auto_rock)
}

// Every change starts with this. A save writes all of the block's marks, so they have to build on
// any save that this tab missed. A drag ends first, so that Undo takes the changes back in order.
fn catch_up_and_end_drag() {
  catch_up_with_other_tabs()
  end_drag()
}

// A move has been made. It and all that it brings about are one step for Undo, and are saved.
fn record_step(before: Marking, allows_auto_rock: Bool = true) {
  edit current = @dig else return
  if current.marking() == before { return }
  if current.is_solved() { current.finish() }
  @history.record(before)
  carry_advice(:move, before.ink, current)
  if allows_auto_rock and @has_auto_rock {
    unfilled = copy current.ink
    current.add_auto_rock(before.shown())
    carry_advice(:auto_rock, unfilled, current)
  }

  save()
}

// For a fresh start, on this block or another.
fn forget_steps() {
  @advice = none
  @history.clear()
}
