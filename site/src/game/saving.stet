// What's saved in the browser, and keeping up with what other tabs save there.
part of game

live saved = storage.slot("notebook", Notebook {}, on.outside_change: load_marking())
pub live notebook = @saved.value

// This is kept apart from the notebook, so that flipping it never rewrites any marks.
live auto_rock = storage.slot("auto_rock", false)
pub live has_auto_rock = @auto_rock.value

// Between drags, the marks on show are the notebook's, unless it has none that fit the block.
tested claim if @drag is none and @dig is some(dig) {
  kept = read_marks(@notebook.entry(@specimen).marks)
  kept.size != dig.ink.size
    or every cube, mark in kept { dig.is_revealed(cube) or dig.ink[cube] == mark }
}

pub fn set_auto_rock(is_on: Bool) { @auto_rock.set(is_on) }

fn save() {
  current = @dig else return
  entry = Entry {
    specimen: @specimen,
    marks: write_marks(current.ink),
    trial: current.marking().trial,
    hints: @hints_taken,
    find: if current.is_solved() { current.puzzle.fossil } else { none },
  }

  @saved.change(it => it.write(entry))
}

// This also runs when another tab saves, which may have been marking the same block.
fn load_marking() {
  entry = @notebook.entry(@specimen)
  @hints_taken = entry.hints
  marking = Marking { ink: read_marks(entry.marks), trial: entry.trial }

  // A drag isn't saved until it ends, so it's no news that these marks lack it.
  if @drag?.stroke.before == marking { return }
  edit current = @dig else return
  before = current.marking()
  current.restore(marking)
  if current.marking() == before { return }

  // Undo or a drag that went on could erase another tab's marks.
  advised_on = @drag.take()?.stroke.before else before
  @history.clear()
  carry_advice(:restore, advised_on.ink, current)
}

// A tab that was frozen hasn't heard what the others saved meanwhile. If there's news, this runs
// `load_marking`.
fn catch_up_with_other_tabs() {
  @saved.read_again()
  @auto_rock.read_again()
}

// If another tab has ended the trial that this one is showing, a move that was meant for pencil
// mustn't be made in ink. This catches up with the notebook to find out.
fn missed_end_of_trial() -> Bool {
  if @dig?.has_trial != true { return false }
  @saved.read_again()
  @dig?.has_trial != true
}
