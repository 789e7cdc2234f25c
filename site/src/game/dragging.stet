// Marking by the mouse, a pen or fingers. A click is a drag that stays on one cube.
part of game

// A drag lasts until all its fingers have been lifted, since until then they may turn out to be a
// pinch. The last one to land draws the stroke.
data Drag { stroke: Stroke, drawing_pointer: Int, is_touch: Bool, held_pointers: Set<Int> }

var drag: Drag? = none

fn is_held(pointer: Int) -> Bool { @drag?.held_pointers.has(pointer) == true }

pub fn begin_drag(pointer: Int, slice: Int, spot: Spot, uses_other_tool: Bool, is_touch: Bool) {
  if missed_end_of_trial() { return }

  // A new finger joins a drag that's under way. Any other press starts afresh.
  if @drag is none or is_held(pointer) { catch_up_and_end_drag() }
  if @is_finished { return }
  other_tool = if @tool == :bone { Mark.rock } else { Mark.bone }
  mark = if uses_other_tool { other_tool } else { @tool }
  edit current = @dig else return
  var stroke = Stroke.begin(edit current, slice, spot, mark) else return
  var held_pointers = Set.of([pointer])
  if @drag is some(earlier) {
    stroke.take_over(earlier.stroke)
    for other in earlier.held_pointers { held_pointers.add(other) }
  }

  @drag = Drag { stroke, drawing_pointer: pointer, is_touch, held_pointers }
}

pub fn move_pointer(pointer: Int, spot: Spot) {
  if @drag?.drawing_pointer != pointer or not is_held(pointer) { return }
  edit current = @dig else return
  if edit @drag is some(drag) { drag.stroke.extend(edit current, spot) }
}

pub fn lift_pointer(pointer: Int) {
  if not is_held(pointer) { return }
  if edit @drag is some(drag) { _ = drag.held_pointers.swap_remove(pointer) }
  if @drag?.held_pointers.is_empty() == true { catch_up_and_end_drag() }
}

// The browser cancels a touch that turns out to be a scroll or a pinch, which should leave no mark.
pub fn cancel_pointer(pointer: Int) {
  if is_held(pointer) { take_back_drag() }
}

pub fn cancel_touch() {
  if @drag?.is_touch == true { take_back_drag() }
}

fn take_back_drag() {
  canceled = @drag.take() else return
  if edit @dig is some(dig) { dig.restore(canceled.stroke.before) }
}

fn end_drag() {
  if @drag.take() is some(ended) { record_step(ended.stroke.before) }
}
