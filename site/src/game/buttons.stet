// What the keys and the buttons do to a block, apart from Hint, Undo and Redo.
part of game

pub var tool = Mark.bone

pub fn choose_tool(mark: Mark) { @tool = mark }

// Space, on the cube that has the cursor.
pub fn toggle(cube: Int) {
  if missed_end_of_trial() { return }
  change((edit it) => it.put_ink_or_pencil(cube, toggled(it.shown_at(cube), @tool)))
}

// The Fill rock button.
pub fn fill_rock(cubes: [Int]) {
  if missed_end_of_trial() { return }
  change((edit it) => {
    for cube in cubes { it.put_ink_or_pencil(cube, :rock) }
  })
}

pub fn start_trial() { change((edit it) => it.start_trial()) }

pub fn keep_trial() { change((edit it) => it.keep_trial()) }

// Rubbing out pencil can make a slice match, but a dropped trial has to leave no trace.
pub fn drop_trial() {
  change((edit it) => it.drop_trial(), allows_auto_rock: false)
}

pub fn rule_out_idea() { change((edit it) => it.rule_out_idea()) }

pub fn start_over() { change((edit it) => it.clear(), allows_auto_rock: false) }

pub fn dig_again() {
  catch_up_and_end_drag()
  if not @is_finished { return }
  if edit @dig is some(dig) { dig.clear() }
  @hints_taken = 0
  forget_steps()
  save()
}
