// A puzzle, with the player's marks on it.
import ./marks { Mark, are_true, mark_of, sure_bone }
import ./matching { is_newly_matched, newly_matched_cubes, slice_matches, the_rest_is_rock }
import ./pencil { PencilMark, fits_beside, pencil_at, without }
import ./pieces { pieces_of }
import ./puzzle { Puzzle }

// Hints and finishing look at the ink alone. Ink and pencil together are what's `shown`.
pub type Dig {
  pub readonly puzzle: Puzzle,
  pub readonly ink: List<Mark>,
  pub readonly has_trial: Bool = false,
  pub readonly pencil: List<PencilMark> = [],
}
  // A cube that the scanner revealed keeps its mark.
  claim @ink.size == @puzzle.revealed.size
  claim every cube, mark in @puzzle.revealed { mark == :open or @ink[cube] == mark }
  // No cube has both pencil and ink, and there's no pencil outside a trial.
  claim fits_beside(@pencil, @ink)
  claim @has_trial or @pencil.is_empty()

// All that the player has put on a block, for Undo or a save to bring back.
pub data Marking { ink: List<Mark>, trial: List<PencilMark>? = none }

pub fn Marking.shown(self) -> List<Mark> {
  pencil = @trial else return @ink
  List.filled_by(@ink.size, cube => {
    if @ink[cube] == :open { pencil_at(pencil, cube) } else { @ink[cube] }
  })
}

pub fn Dig.new(take puzzle: Puzzle) -> Dig { Dig { ink: puzzle.revealed, puzzle } }

pub fn Dig.is_revealed(self, cube: Int) -> Bool { @puzzle.revealed[cube] != :open }

pub fn Dig.is_untouched(self) -> Bool { @ink == @puzzle.revealed and not @has_trial }

// This works in ink, even in a trial, and replaces any pencil on the cube.
pub fn Dig.put_ink(edit self, cube: Int, mark: Mark) {
  require 0 <= cube < @ink.size
  claim @is_revealed(cube) or @ink[cube] == mark
  claim @ink.size == (old @ink).size
  claim every other in 0..@ink.size { other == cube or @ink[other] == (old @ink)[other] }
  claim @has_trial == old @has_trial and @pencil == (old @pencil).filter(kept => kept.cube != cube)

  @pencil = without(@pencil, cube)
  if not @is_revealed(cube) { @ink[cube] = mark }
}

pub fn Dig.clear(edit self) {
  claim @ink == @puzzle.revealed and not @has_trial

  @drop_trial()
  @ink = @puzzle.revealed
}

// A cube's mark, whether it's in ink or in pencil.
pub fn Dig.shown_at(self, cube: Int) -> Mark {
  claim every mark in @pencil {
    if mark.cube == cube { result == mark_of(mark.is_bone) }
  }

  claim if @pencil.all(mark => mark.cube != cube) { result == @ink[cube] }

  if @ink[cube] == :open { pencil_at(@pencil, cube) } else { @ink[cube] }
}

pub fn Dig.shown(self) -> List<Mark> {
  claim result.size == @ink.size and every cube, mark in result { mark == @shown_at(cube) }

  List.filled_by(@ink.size, cube => @shown_at(cube))
}

// A trial treats inked cubes like revealed ones.
pub fn Dig.is_locked(self, cube: Int) -> Bool {
  @is_revealed(cube) or (@has_trial and @ink[cube] != :open)
}

// A move, which is in pencil if a trial is on. It's the player's own unless it's Auto rock's.
pub fn Dig.put_ink_or_pencil(edit self, cube: Int, mark: Mark, is_auto: Bool = false) {
  require 0 <= cube < @ink.size
  claim identical(@puzzle, old @puzzle) and @has_trial == old @has_trial
  claim every other in 0..@ink.size {
    @shown_at(other)
      == if other == cube and not old @is_locked(cube) { mark } else { (old self).shown_at(other) }
  }

  // Pencil never alters ink.
  claim if @has_trial { @ink == old @ink }

  // A mark that's changed counts as new, and the others keep their order.
  claim if @has_trial and @shown_at(cube) != old @shown_at(cube) {
    others = (old @pencil).filter(kept => kept.cube != cube)
    if mark == :open {
      @pencil == others
    } else {
      @pencil == others + [PencilMark { cube, is_bone: mark == :bone, is_auto }]
    }
  } else {
    @pencil == old @pencil
  }

  if not @has_trial {
    @put_ink(cube, mark)
  } else if not @is_locked(cube) and @shown_at(cube) != mark {
    @pencil = without(@pencil, cube)
    if mark != :open {
      @pencil.push(PencilMark { cube, is_bone: mark == :bone, is_auto })
    }
  }
}

// Auto rock, for a move that began with these marks on show. Like Fill rock, it's in pencil in a
// trial, where ink would have to either depend on the pencil or overwrite it.
pub fn Dig.add_auto_rock(edit self, before: [Mark]) {
  require before.size == @ink.size
  spec moved = old @shown()
  claim identical(@puzzle, old @puzzle) and @has_trial == old @has_trial
  claim every cube, mark in moved {
    is_filled = mark == :open and is_newly_matched(@puzzle.scan, before, moved, cube)
    @shown_at(cube) == if is_filled { Mark.rock } else { mark }
  }

  // It never spoils marks that were right.
  claim if are_true(moved, @puzzle.bone) { are_true(@shown(), @puzzle.bone) }

  // Pencil never alters ink, and the earlier pencil stays first.
  claim if @has_trial { @ink == old @ink }
  claim every at, mark in old @pencil { @pencil.get(at) == mark }

  // The player didn't choose these cubes, so none of them is the idea, now or later.
  claim @idea() == old @idea()
  claim every at in (old @pencil).size..@pencil.size { @pencil[at].is_auto }

  cubes = newly_matched_cubes(@puzzle.scan, before, @shown())
  prove if are_true(moved, @puzzle.bone) {
    every cube in cubes { moved[cube] == :bone or not @puzzle.bone[cube] }
  } by {
    prove every index, slice in @puzzle.scan.block.slices {
      if slice_matches(@puzzle.scan, index, moved) {
        every cube in slice.cubes { moved[cube] == :bone or not @puzzle.bone[cube] }
      }
    } by {
      the_rest_is_rock(@puzzle.scan, moved, @puzzle.bone, index)
    }
  }

  @put_auto_rock(cubes)
}

fn Dig.put_auto_rock(edit self, cubes: [Int]) {
  require every cube in cubes { 0 <= cube < @ink.size }
  claim identical(@puzzle, old @puzzle) and @has_trial == old @has_trial
  claim every cube, mark in old @shown() {
    @shown_at(cube) == if mark == :open and cubes.has(cube) { Mark.rock } else { mark }
  }

  claim if @has_trial { @ink == old @ink }
  claim every at, mark in old @pencil { @pencil.get(at) == mark }
  claim every at in (old @pencil).size..@pencil.size { @pencil[at].is_auto }

  for cube in cubes {
    invariant every at, mark in old @pencil { @pencil.get(at) == mark }

    if @shown_at(cube) == :open { @put_ink_or_pencil(cube, :rock, is_auto: true) }
  }
}

pub fn Dig.idea(self) -> PencilMark? {
  // It's the oldest of the player's own marks.
  claim (result is none) == every mark in @pencil { mark.is_auto }
  claim if result is some(idea) {
    not idea.is_auto and any at, mark in @pencil {
      mark == idea and every earlier in 0..at { @pencil[earlier].is_auto }
    }
  }

  @pencil.first_where(mark => not mark.is_auto)
}

pub fn Dig.start_trial(edit self) {
  claim identical(self, Dig { ..old self, has_trial: true })

  @has_trial = true
}

pub fn Dig.drop_trial(edit self) {
  claim identical(self, Dig { puzzle: old @puzzle, ink: old @ink })

  @pencil = []
  @has_trial = false
}

// This does nothing unless there's some pencil.
pub fn Dig.keep_trial(edit self) {
  claim @ink == old @shown() and @pencil.is_empty()
  claim @has_trial == (old @has_trial and old @pencil.is_empty())

  if @pencil.is_empty() { return }
  kept = @shown()
  @drop_trial()
  @ink = kept
}

pub fn Dig.rule_out_idea(edit self) {
  claim if (old @idea()) is some(idea) {
    not @has_trial and every cube, mark in old @ink {
      @ink[cube] == if cube == idea.cube { mark_of(not idea.is_bone) } else { mark }
    }
  } else {
    identical(self, old self)
  }

  idea = @idea() else return
  @drop_trial()
  @put_ink(idea.cube, mark_of(not idea.is_bone))
}

pub fn Dig.marking(self) -> Marking {
  claim result.shown() == @shown()

  Marking { ink: @ink, trial: if @has_trial { @pencil } else { none } }
}

// A saved marking may have been damaged. It's ignored if its ink has the wrong length, and so is
// any pencil that the player couldn't have put there.
pub fn Dig.restore(edit self, marking: Marking) {
  spec fits = marking.ink.size == old @ink.size
  claim identical(@puzzle, old @puzzle)
  claim fits or identical(self, old self)
  claim every cube, mark in old @ink {
    @ink[cube] == if not fits or @is_revealed(cube) { mark } else { marking.ink[cube] }
  }

  // A trial comes back with its marks in the same order, and with who made each.
  claim if fits {
    @has_trial == (marking.trial is not none and not @is_solved())
  }

  claim if fits and @has_trial and marking.trial is some(pencil) and fits_beside(pencil, @ink) {
    @pencil == pencil
  }

  if marking.ink.size != @ink.size { return }
  @drop_trial()
  for cube, mark in marking.ink { @put_ink(cube, mark) }

  pencil = marking.trial else return
  if @is_solved() { return }
  @start_trial()
  spec restored = @ink
  for at, mark in pencil {
    invariant @has_trial and @ink == restored
    invariant if fits_beside(pencil, restored) { @pencil == pencil[..at] }

    if 0 <= mark.cube < @ink.size {
      @put_ink_or_pencil(mark.cube, mark_of(mark.is_bone), is_auto: mark.is_auto)
    }
  }
}

// This goes by the rules, and not by the hidden fossil. Cubes that are still open count as rock.
pub fn Dig.is_solved(self) -> Bool {
  claim result == (sure_bone(@ink) == @puzzle.bone)

  @puzzle.scan.is_solved_by(sure_bone(@ink))
}

pub fn Dig.is_solved_in_pencil(self) -> Bool {
  claim result == (@has_trial and sure_bone(@shown()) == @puzzle.bone)

  @has_trial and @puzzle.scan.is_solved_by(sure_bone(@shown()))
}

// Once all the bone is found, the rest is rock and any trial is over.
pub fn Dig.finish(edit self) {
  claim identical(@puzzle, old @puzzle) and not @has_trial
  claim every cube, mark in old @ink {
    @ink[cube] == if mark == :open { Mark.rock } else { mark }
  }

  @drop_trial()
  @ink = @ink.map(mark => if mark == :open { Mark.rock } else { mark })
}

pub fn Dig.count_pieces(self) -> Int {
  pieces_of(@puzzle.scan.block.solid, sure_bone(@shown())).size
}

// A fill may come at any point, and may be told of any earlier marks.
pub type TrialMove = play(cube: Int, mark: Mark) | fill(earlier: List<Mark>)

// Whatever is penciled or filled, Drop leaves the dig as it was before the trial. This is here only
// for its claim, and isn't a proof fn since it makes the moves.
pub fn after_a_dropped_trial(before: Dig, moves: [TrialMove]) -> Dig {
  require not before.has_trial and every move in moves {
    match move {
      :play(cube, _) => 0 <= cube < before.ink.size
      :fill(earlier) => earlier.size == before.ink.size
    }
  }

  claim identical(result, before)

  var dig = before
  dig.start_trial()
  for move in moves {
    // A move in a trial changes nothing but the pencil.
    invariant dig.has_trial and dig.ink == before.ink and identical(dig.puzzle, before.puzzle)

    match move {
      :play(cube, mark) => dig.put_ink_or_pencil(cube, mark)
      :fill(earlier) => dig.add_auto_rock(earlier)
    }
  }

  dig.drop_trial()
  dig
}
