// The block that's on the bench, and what the player does to it.
import router
import storage
import worker
import extra/undo as versions
import ./cursor
import ./notebook { Entry, Notebook }
import ./rules/advice { Advice, Cause, advice_for }
import ./rules/dig { Dig, Marking }
import ./rules/marks { Mark, mark_of, read_marks, write_marks }
import ./rules/puzzle { Puzzle }
import ./rules/stroke { Spot, Stroke, toggled }
import ./specimen { Specimen }

live saved = storage.slot("notebook", Notebook {}, on.outside_change: load_marking())
pub live notebook = @saved.value

// This is kept apart from the notebook, so that flipping it never rewrites any marks.
live auto_rock = storage.slot("auto_rock", false)
pub live has_auto_rock = @auto_rock.value

pub var specimen = Specimen.from_slug(router.query("block") else "") else @notebook.last_opened

// This is none while the block is being scanned.
pub var dig: Dig? = none

pub var tool = Mark.bone
pub var advice: Advice? = none
pub var hints_taken: Size = 0

var drag: Drag? = none
var history = versions.History<Marking>.new()

// A drag lasts until all its fingers have been lifted, since until then they may turn out to be a
// pinch. The last one to land draws the stroke.
data Drag { stroke: Stroke, drawing_pointer: Int, is_touch: Bool, held_pointers: Set<Int> }

// The advice on show is never out of date: following it changes each cube, and makes none wrong.
tested claim if @drag is none and @advice is some(advice) {
  @dig is some(dig) and advice.cubes().all(cube => {
    advice.mark() != dig.ink[cube] and advice.mark() != mark_of(not dig.puzzle.bone[cube])
  })
}

// Between drags, the marks on show are the notebook's, unless it has none that fit the block.
tested claim if @drag is none and @dig is some(dig) {
  kept = read_marks(@notebook.entry(@specimen).marks)
  kept.size != dig.ink.size
    or every cube, mark in kept { dig.is_revealed(cube) or dig.ink[cube] == mark }
}

// A drag that's under way may yet be canceled, so it doesn't finish the dig.
pub live is_finished = @drag is none and @dig?.is_solved() == true

// A hint stays through a drag too, though the ink on show may no longer bear out its reason.
pub live is_reason_in_doubt = @drag is some(drag)
  and @dig is some(dig)
  and @advice is some(:hint(hint))
  and hint.is_undermined(dig.puzzle.scan, drag.stroke.before.ink, dig.ink)

pub live can_undo = @history.can_undo()
pub live can_redo = @history.can_redo()

task scan_block {
  restart on @specimen

  opened = @specimen
  @saved.change(it => it.last_opened = opened)
  router.replace("?block={opened.slug()}")
  (side, number) = (opened.stone.side, opened.number)

  // A large block takes a second or two, so it's made in a worker if one can be started.
  made = await worker.run(() => Puzzle(side, number))
  @dig = Dig(made else Puzzle(side, number))
  load_marking()
}

pub fn open(other: Specimen) {
  if other == @specimen { return }
  catch_up_and_end_drag()
  @specimen = other
  @dig = none
  forget_steps()
  cursor.clear()
}

fn forget_steps() {
  @advice = none
  @history.clear()
}

// This also runs when another tab saves, which may have been marking the same block.
fn load_marking() {
  entry = @notebook.entry(@specimen)
  @hints_taken = entry.hints
  marking = Marking { ink: read_marks(entry.marks), trial: entry.trial }

  // A drag isn't saved until it ends, so it's no news that these marks lack it.
  if @drag?.stroke.before == marking { return }
  edit current = @dig else return
  before = current.marking()
  current.restore(marking)
  if current.marking() == before { return }

  // Undo or a drag that went on could erase another tab's marks.
  advised_on = @drag.take()?.stroke.before else before
  @history.clear()
  carry_advice(:restore, advised_on.ink, current)
}

fn save() {
  current = @dig else return
  entry = Entry {
    specimen: @specimen,
    marks: write_marks(current.ink),
    trial: current.marking().trial,
    hints: @hints_taken,
    find: if current.is_solved() { current.puzzle.fossil } else { none },
  }

  @saved.change(it => it.write(entry))
}

pub fn choose_tool(mark: Mark) { @tool = mark }

pub fn set_auto_rock(is_on: Bool) { @auto_rock.set(is_on) }

fn is_held(pointer: Int) -> Bool { @drag?.held_pointers.has(pointer) == true }

pub fn begin_drag(pointer: Int, slice: Int, spot: Spot, uses_other_tool: Bool, is_touch: Bool) {
  if missed_end_of_trial() { return }

  // Another finger joins the drag that's under way.
  if @drag is none or is_held(pointer) { catch_up_and_end_drag() }
  if @is_finished { return }
  other_tool = if @tool == :bone { Mark.rock } else { Mark.bone }
  mark = if uses_other_tool { other_tool } else { @tool }
  edit current = @dig else return
  var stroke = Stroke.begin(edit current, slice, spot, mark) else return
  var held_pointers = Set.of([pointer])
  if @drag is some(earlier) {
    stroke.take_over(earlier.stroke)
    for other in earlier.held_pointers { held_pointers.add(other) }
  }

  @drag = Drag { stroke, drawing_pointer: pointer, is_touch, held_pointers }
}

pub fn move_pointer(pointer: Int, spot: Spot) {
  if @drag?.drawing_pointer != pointer or not is_held(pointer) { return }
  edit current = @dig else return
  if edit @drag is some(drag) { drag.stroke.extend(edit current, spot) }
}

pub fn lift_pointer(pointer: Int) {
  if not is_held(pointer) { return }
  if edit @drag is some(drag) { _ = drag.held_pointers.swap_remove(pointer) }
  if @drag?.held_pointers.is_empty() == true { catch_up_and_end_drag() }
}

// The browser cancels a touch that turns out to be a scroll or a pinch, which should leave no mark.
pub fn cancel_pointer(pointer: Int) {
  if is_held(pointer) { take_back_drag() }
}

pub fn cancel_touch() {
  if @drag?.is_touch == true { take_back_drag() }
}

fn take_back_drag() {
  canceled = @drag.take() else return
  if edit @dig is some(dig) { dig.restore(canceled.stroke.before) }
}

fn end_drag() {
  if @drag.take() is some(ended) { record_step(ended.stroke.before) }
}

// Every change starts with this. A save writes all of the block's marks, so they have to build on
// any save that this tab missed. A drag ends first, so that Undo takes the changes back in order.
fn catch_up_and_end_drag() {
  catch_up_with_other_tabs()
  end_drag()
}

// A tab that was frozen hasn't heard what the others saved meanwhile.
fn catch_up_with_other_tabs() {
  @saved.read_again()
  @auto_rock.read_again()
}

// If another tab has ended the trial that this one is showing, a move that was meant for pencil
// mustn't be made in ink. This catches up with the notebook to find out.
fn missed_end_of_trial() -> Bool {
  if @dig?.has_trial != true { return false }
  @saved.read_again()
  @dig?.has_trial != true
}

fn record_step(before: Marking, allows_auto_rock: Bool = true) {
  edit current = @dig else return
  if current.marking() == before { return }
  if current.is_solved() { current.finish() }
  @history.record(before)
  carry_advice(:move, before.ink, current)
  if allows_auto_rock and @has_auto_rock {
    unfilled = copy current.ink
    current.add_auto_rock(before.shown())
    carry_advice(:auto_rock, unfilled, current)
  }

  save()
}

fn change(make_change: fn(edit Dig), allows_auto_rock: Bool = true) {
  catch_up_and_end_drag()
  if @is_finished { return }
  var changed = @dig else return
  before = changed.marking()
  make_change(edit changed)
  @dig = changed
  record_step(before, allows_auto_rock: allows_auto_rock)
}

pub fn toggle(cube: Int) {
  if missed_end_of_trial() { return }
  change((edit it) => it.put_ink_or_pencil(cube, toggled(it.shown_at(cube), @tool)))
}

// The Fill rock button.
pub fn fill_rock(cubes: [Int]) {
  if missed_end_of_trial() { return }
  change((edit it) => {
    for cube in cubes { it.put_ink_or_pencil(cube, :rock) }
  })
}

pub fn start_trial() { change((edit it) => it.start_trial()) }

pub fn keep_trial() { change((edit it) => it.keep_trial()) }

// Rubbing out pencil can make a slice match, but a dropped trial has to leave no trace.
pub fn drop_trial() {
  change((edit it) => it.drop_trial(), allows_auto_rock: false)
}

pub fn rule_out_idea() { change((edit it) => it.rule_out_idea()) }

// The first press points cubes out, and the second marks them in ink.
pub fn ask_for_help() {
  catch_up_and_end_drag()
  if @advice is some(advice) {
    change((edit it) => {
      for cube in advice.cubes() { it.put_ink(cube, advice.mark()) }
    })
  } else {
    @advice = advice_for(@dig else return)
    if @advice is not none { @hints_taken += 1 }
    save()
  }
}

// Every change of the marks comes through here, to see what's left of the advice.
fn carry_advice(cause: Cause, ink_before: [Mark], changed: Dig) {
  @advice = @advice?.after(cause, changed.puzzle.scan, ink_before, changed.ink)
}

pub fn start_over() { change((edit it) => it.clear(), allows_auto_rock: false) }

pub fn dig_again() {
  catch_up_and_end_drag()
  if not @is_finished { return }
  if edit @dig is some(dig) { dig.clear() }
  @hints_taken = 0
  forget_steps()
  save()
}

pub fn undo() { travel((edit marking) => @history.undo(edit marking)) }

pub fn redo() { travel((edit marking) => @history.redo(edit marking)) }

fn travel(step: fn(edit Marking) -> Bool) {
  catch_up_and_end_drag()
  if @is_finished { return }
  edit current = @dig else return
  var marking = current.marking()
  if not step(edit marking) { return }
  ink_before = copy current.ink
  current.restore(marking)
  carry_advice(:restore, ink_before, current)
  save()
}
