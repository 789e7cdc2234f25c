// Auto rock, which fills the slices that a move has just made match.
part of dig

// This is for a move that began with these marks on show. Like Fill rock, it's in pencil in a
// trial, where ink would have to either depend on the pencil or overwrite it.
pub fn Dig.add_auto_rock(edit self, before: [Mark]) {
  require before.size == @ink.size
  spec moved = old @shown()
  claim identical(@puzzle, old @puzzle) and @has_trial == old @has_trial
  claim every cube, mark in moved {
    is_filled = mark == :open and is_newly_matched(@puzzle.scan, before, moved, cube)
    @shown_at(cube) == if is_filled { Mark.rock } else { mark }
  }

  // It never spoils marks that were right.
  claim if are_true(moved, @puzzle.bone) { are_true(@shown(), @puzzle.bone) }

  // Pencil never alters ink, and the earlier pencil stays first.
  claim if @has_trial { @ink == old @ink }
  claim every at, mark in old @pencil { @pencil.get(at) == mark }

  // The player didn't choose these cubes, so none of them is the idea, now or later.
  claim @idea() == old @idea()
  claim every at in (old @pencil).size..@pencil.size { @pencil[at].is_auto }

  cubes = newly_matched_cubes(@puzzle.scan, before, @shown())
  prove if are_true(moved, @puzzle.bone) {
    every cube in cubes { moved[cube] == :bone or not @puzzle.bone[cube] }
  } by {
    prove every index, slice in @puzzle.scan.block.slices {
      if slice_matches(@puzzle.scan, index, moved) {
        every cube in slice.cubes { moved[cube] == :bone or not @puzzle.bone[cube] }
      }
    } by {
      the_rest_is_rock(@puzzle.scan, moved, @puzzle.bone, index)
    }
  }

  @put_auto_rock(cubes)
}

fn Dig.put_auto_rock(edit self, cubes: [Int]) {
  require every cube in cubes { 0 <= cube < @ink.size }
  claim identical(@puzzle, old @puzzle) and @has_trial == old @has_trial
  claim every cube, mark in old @shown() {
    @shown_at(cube) == if mark == :open and cubes.has(cube) { Mark.rock } else { mark }
  }

  claim if @has_trial { @ink == old @ink }
  claim every at, mark in old @pencil { @pencil.get(at) == mark }
  claim every at in (old @pencil).size..@pencil.size { @pencil[at].is_auto }

  for cube in cubes {
    invariant every at, mark in old @pencil { @pencil.get(at) == mark }

    if @shown_at(cube) == :open { @put_ink_or_pencil(cube, :rock, is_auto: true) }
  }
}
