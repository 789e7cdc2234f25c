// A puzzle, with the player's marks on it. This file has how a cube is marked and when the block is
// finished, and each of its parts has one other subject.
import ./marks { Mark, are_true, mark_of, sure_bone }
import ./matching { is_newly_matched, newly_matched_cubes, slice_matches, the_rest_is_rock }
import ./pencil { PencilMark, fits_beside, shown_mark, without }
import ./pieces { pieces_of }
import ./puzzle { Puzzle }

part dig/auto_rock, dig/marking, dig/trials

// Hints and finishing look at the ink alone. Ink and pencil together are what's `shown`.
pub type Dig {
  pub readonly puzzle: Puzzle,
  pub readonly ink: List<Mark>,
  pub readonly has_trial: Bool = false,
  pub readonly pencil: List<PencilMark> = [],
}
  // A cube that the scanner revealed keeps its mark.
  claim @ink.size == @puzzle.revealed.size
  claim every cube, mark in @puzzle.revealed { mark == :open or @ink[cube] == mark }
  // No cube has both pencil and ink, and there's no pencil outside a trial.
  claim fits_beside(@pencil, @ink)
  claim @has_trial or @pencil.is_empty()

pub fn Dig.new(take puzzle: Puzzle) -> Dig { Dig { ink: puzzle.revealed, puzzle } }

pub fn Dig.is_revealed(self, cube: Int) -> Bool { @puzzle.revealed[cube] != :open }

pub fn Dig.is_untouched(self) -> Bool { @ink == @puzzle.revealed and not @has_trial }

// This works in ink, even in a trial, and replaces any pencil on the cube.
pub fn Dig.put_ink(edit self, cube: Int, mark: Mark) {
  require 0 <= cube < @ink.size
  claim @is_revealed(cube) or @ink[cube] == mark
  claim @ink.size == (old @ink).size
  claim every other in 0..@ink.size { other == cube or @ink[other] == (old @ink)[other] }
  claim @has_trial == old @has_trial and @pencil == (old @pencil).filter(kept => kept.cube != cube)

  @pencil = without(@pencil, cube)
  if not @is_revealed(cube) { @ink[cube] = mark }
}

pub fn Dig.clear(edit self) {
  claim @ink == @puzzle.revealed and not @has_trial

  @drop_trial()
  @ink = @puzzle.revealed
}

// A cube's mark, whether it's in ink or in pencil.
pub fn Dig.shown_at(self, cube: Int) -> Mark {
  claim every mark in @pencil {
    if mark.cube == cube { result == mark_of(mark.is_bone) }
  }

  claim if @pencil.all(mark => mark.cube != cube) { result == @ink[cube] }

  shown_mark(@ink[cube], @pencil, cube)
}

pub fn Dig.shown(self) -> List<Mark> {
  claim result.size == @ink.size and every cube, mark in result { mark == @shown_at(cube) }

  List.filled_by(@ink.size, cube => @shown_at(cube))
}

// A trial treats inked cubes like revealed ones.
pub fn Dig.is_locked(self, cube: Int) -> Bool {
  @is_revealed(cube) or (@has_trial and @ink[cube] != :open)
}

// A move, which is in pencil if a trial is on. It's the player's own unless it's Auto rock's.
pub fn Dig.put_ink_or_pencil(edit self, cube: Int, mark: Mark, is_auto: Bool = false) {
  require 0 <= cube < @ink.size
  claim identical(@puzzle, old @puzzle) and @has_trial == old @has_trial
  claim every other in 0..@ink.size {
    @shown_at(other)
      == if other == cube and not old @is_locked(cube) { mark } else { (old self).shown_at(other) }
  }

  // Pencil never alters ink.
  claim if @has_trial { @ink == old @ink }

  // A mark that's changed counts as new, and the others keep their order.
  claim if @has_trial and @shown_at(cube) != old @shown_at(cube) {
    others = (old @pencil).filter(kept => kept.cube != cube)
    if mark == :open {
      @pencil == others
    } else {
      @pencil == others + [PencilMark { cube, is_bone: mark == :bone, is_auto }]
    }
  } else {
    @pencil == old @pencil
  }

  if not @has_trial {
    @put_ink(cube, mark)
  } else if not @is_locked(cube) and @shown_at(cube) != mark {
    @pencil = without(@pencil, cube)
    if mark != :open {
      @pencil.push(PencilMark { cube, is_bone: mark == :bone, is_auto })
    }
  }
}

// This goes by the rules, and not by the hidden fossil. Cubes that are still open count as rock.
pub fn Dig.is_solved(self) -> Bool {
  claim result == (sure_bone(@ink) == @puzzle.bone)

  @puzzle.scan.is_solved_by(sure_bone(@ink))
}

// Once all the bone is found, the rest is rock and any trial is over.
pub fn Dig.finish(edit self) {
  claim identical(@puzzle, old @puzzle) and not @has_trial
  claim every cube, mark in old @ink {
    @ink[cube] == if mark == :open { Mark.rock } else { mark }
  }

  @drop_trial()
  @ink = @ink.map(mark => if mark == :open { Mark.rock } else { mark })
}

pub fn Dig.count_pieces(self) -> Int {
  pieces_of(@puzzle.scan.block.solid, sure_bone(@shown())).size
}
