// Taking down what's on a block, and bringing it back.
part of dig

// All that the player has put on a block, for Undo or a save to bring back.
pub data Marking { ink: List<Mark>, trial: List<PencilMark>? = none }

pub fn Marking.shown(self) -> List<Mark> {
  pencil = @trial else return @ink
  List.filled_by(@ink.size, cube => shown_mark(@ink[cube], pencil, cube))
}

pub fn Dig.marking(self) -> Marking {
  claim result.shown() == @shown()

  Marking { ink: @ink, trial: if @has_trial { @pencil } else { none } }
}

// A saved marking may have been damaged. It's ignored if its ink has the wrong length, and so is
// any pencil that the player couldn't have put there.
pub fn Dig.restore(edit self, marking: Marking) {
  spec fits = marking.ink.size == old @ink.size
  claim identical(@puzzle, old @puzzle)
  claim fits or identical(self, old self)
  claim every cube, mark in old @ink {
    @ink[cube] == if not fits or @is_revealed(cube) { mark } else { marking.ink[cube] }
  }

  // A trial comes back with its marks in the same order, and with who made each.
  claim if fits {
    @has_trial == (marking.trial is not none and not @is_solved())
  }

  claim if fits and @has_trial and marking.trial is some(pencil) and fits_beside(pencil, @ink) {
    @pencil == pencil
  }

  if marking.ink.size != @ink.size { return }
  @drop_trial()
  for cube, mark in marking.ink { @put_ink(cube, mark) }

  pencil = marking.trial else return
  if @is_solved() { return }
  @start_trial()
  spec restored = @ink
  for at, mark in pencil {
    invariant @has_trial and @ink == restored
    invariant if fits_beside(pencil, restored) { @pencil == pencil[..at] }

    if 0 <= mark.cube < @ink.size {
      @put_ink_or_pencil(mark.cube, mark_of(mark.is_bone), is_auto: mark.is_auto)
    }
  }
}
