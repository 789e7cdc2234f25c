// A puzzle, with the player's marks on it.
import ./hints { Hint, next_hint }
import ./marks { Mark, are_true, builds_on, mark_of, marks_of, open_cells, sure_bone }
import ./matching { is_newly_matched, newly_matched_cubes, slice_matches, the_rest_is_rock }
import ./pencil { PencilMark, fits_beside, pencil_at, without }
import ./pieces { pieces_of }
import ./puzzle { Puzzle }
import ./scan { Scan }
import ./settled { a_solution_is_settled, true_marks_are_consistent }

// `marks` has the ink, which is all that hints and finishing look at.
pub type Dig {
  pub readonly puzzle: Puzzle,
  pub readonly marks: List<Mark>,
  pub readonly has_trial: Bool = false,
  pub readonly pencil: List<PencilMark> = [],
}
  // A cube that the scanner revealed keeps its mark.
  claim @marks.size == @puzzle.revealed.size
  claim every cube, mark in @puzzle.revealed { mark == :open or @marks[cube] == mark }
  // No cube has both pencil and ink, and there's no pencil outside a trial.
  claim fits_beside(@pencil, @marks)
  claim @has_trial or @pencil.is_empty()

// All that the player has put on a block, for Undo or a save to bring back.
pub data Marking { ink: List<Mark>, trial: List<PencilMark>? = none }

pub fn Marking.shown(self) -> List<Mark> {
  pencil = @trial else return @ink
  List.filled_by(@ink.size, cube => {
    if @ink[cube] == :open { pencil_at(pencil, cube) } else { @ink[cube] }
  })
}

pub type Advice = mistakes(List<Int>) | hint(Hint)

pub fn Dig.new(take puzzle: Puzzle) -> Dig { Dig { marks: puzzle.revealed, puzzle } }

pub fn Dig.is_revealed(self, cube: Int) -> Bool { @puzzle.revealed[cube] != :open }

pub fn Dig.is_untouched(self) -> Bool { @marks == @puzzle.revealed and not @has_trial }

// This works in ink, even in a trial, and replaces any pencil on the cube.
pub fn Dig.mark(edit self, cube: Int, mark: Mark) {
  require 0 <= cube < @marks.size
  claim @is_revealed(cube) or @marks[cube] == mark
  claim @marks.size == (old @marks).size
  claim every other in 0..@marks.size { other == cube or @marks[other] == (old @marks)[other] }
  claim @has_trial == old @has_trial and @pencil == (old @pencil).filter(kept => kept.cube != cube)

  @pencil = without(@pencil, cube)
  if not @is_revealed(cube) { @marks[cube] = mark }
}

pub fn Dig.clear(edit self) {
  claim @marks == @puzzle.revealed and not @has_trial

  @drop_trial()
  @marks = @puzzle.revealed
}

// A cube's mark, whether it's in ink or in pencil.
pub fn Dig.shown_at(self, cube: Int) -> Mark {
  claim every mark in @pencil {
    if mark.cube == cube { result == mark_of(mark.is_bone) }
  }

  claim if @pencil.all(mark => mark.cube != cube) { result == @marks[cube] }

  if @marks[cube] == :open { pencil_at(@pencil, cube) } else { @marks[cube] }
}

pub fn Dig.shown(self) -> List<Mark> {
  claim result.size == @marks.size and every cube, mark in result { mark == @shown_at(cube) }

  List.filled_by(@marks.size, cube => @shown_at(cube))
}

// A trial treats inked cubes like revealed ones.
pub fn Dig.is_locked(self, cube: Int) -> Bool {
  @is_revealed(cube) or (@has_trial and @marks[cube] != :open)
}

// A move, which is in pencil if a trial is on. It's the player's own unless it's Auto rock's.
pub fn Dig.play(edit self, cube: Int, mark: Mark, is_auto: Bool = false) {
  require 0 <= cube < @marks.size
  claim identical(@puzzle, old @puzzle) and @has_trial == old @has_trial
  claim every other in 0..@marks.size {
    @shown_at(other)
      == if other == cube and not old @is_locked(cube) { mark } else { (old self).shown_at(other) }
  }

  // Pencil never alters ink.
  claim if @has_trial { @marks == old @marks }

  // A mark that's changed counts as new, and the others keep their order.
  claim if @has_trial and @shown_at(cube) != old @shown_at(cube) {
    others = (old @pencil).filter(kept => kept.cube != cube)
    if mark == :open {
      @pencil == others
    } else {
      @pencil == others + [PencilMark { cube, is_bone: mark == :bone, is_auto }]
    }
  } else {
    @pencil == old @pencil
  }

  if not @has_trial {
    @mark(cube, mark)
  } else if not @is_locked(cube) and @shown_at(cube) != mark {
    @pencil = without(@pencil, cube)
    if mark != :open {
      @pencil.push(PencilMark { cube, is_bone: mark == :bone, is_auto })
    }
  }
}

// Auto rock, for a move that began with these marks on show. Like Fill rock, it's in pencil in a
// trial, where ink would have to either depend on the pencil or overwrite it.
pub fn Dig.fill_new_matches(edit self, before: [Mark]) {
  require before.size == @marks.size
  spec moved = old @shown()
  claim identical(@puzzle, old @puzzle) and @has_trial == old @has_trial
  claim every cube, mark in moved {
    is_filled = mark == :open and is_newly_matched(@puzzle.scan, before, moved, cube)
    @shown_at(cube) == if is_filled { Mark.rock } else { mark }
  }

  // It never spoils marks that were right.
  claim if are_true(moved, @puzzle.bone) { are_true(@shown(), @puzzle.bone) }

  // Pencil never alters ink, and the earlier pencil stays first.
  claim if @has_trial { @marks == old @marks }
  claim every at, mark in old @pencil { @pencil.get(at) == mark }

  // The player didn't choose these cubes, so none of them is the idea, now or later.
  claim @idea() == old @idea()
  claim every at in (old @pencil).size..@pencil.size { @pencil[at].is_auto }

  cubes = newly_matched_cubes(@puzzle.scan, before, @shown())
  prove if are_true(moved, @puzzle.bone) {
    every cube in cubes { moved[cube] == :bone or not @puzzle.bone[cube] }
  } by {
    prove every index, slice in @puzzle.scan.block.slices {
      if slice_matches(@puzzle.scan, index, moved) {
        every cube in slice.cubes { moved[cube] == :bone or not @puzzle.bone[cube] }
      }
    } by {
      the_rest_is_rock(@puzzle.scan, moved, @puzzle.bone, index)
    }
  }

  @fill_open(cubes)
}

fn Dig.fill_open(edit self, cubes: [Int]) {
  require every cube in cubes { 0 <= cube < @marks.size }
  claim identical(@puzzle, old @puzzle) and @has_trial == old @has_trial
  claim every cube, mark in old @shown() {
    @shown_at(cube) == if mark == :open and cubes.has(cube) { Mark.rock } else { mark }
  }

  claim if @has_trial { @marks == old @marks }
  claim every at, mark in old @pencil { @pencil.get(at) == mark }
  claim every at in (old @pencil).size..@pencil.size { @pencil[at].is_auto }

  for cube in cubes {
    invariant every at, mark in old @pencil { @pencil.get(at) == mark }

    if @shown_at(cube) == :open { @play(cube, :rock, is_auto: true) }
  }
}

pub fn Dig.idea(self) -> PencilMark? {
  // It's the oldest of the player's own marks.
  claim (result is none) == every mark in @pencil { mark.is_auto }
  claim if result is some(idea) {
    not idea.is_auto and any at, mark in @pencil {
      mark == idea and every earlier in 0..at { @pencil[earlier].is_auto }
    }
  }

  @pencil.first_where(mark => not mark.is_auto)
}

pub fn Dig.start_trial(edit self) {
  claim identical(self, Dig { ..old self, has_trial: true })

  @has_trial = true
}

pub fn Dig.drop_trial(edit self) {
  claim identical(self, Dig { puzzle: old @puzzle, marks: old @marks })

  @pencil = []
  @has_trial = false
}

// This does nothing unless there's some pencil.
pub fn Dig.keep_trial(edit self) {
  claim @marks == old @shown() and @pencil.is_empty()
  claim @has_trial == (old @has_trial and old @pencil.is_empty())

  if @pencil.is_empty() { return }
  kept = @shown()
  @drop_trial()
  @marks = kept
}

pub fn Dig.rule_out_idea(edit self) {
  claim if (old @idea()) is some(idea) {
    not @has_trial and every cube, mark in old @marks {
      @marks[cube] == if cube == idea.cube { mark_of(not idea.is_bone) } else { mark }
    }
  } else {
    identical(self, old self)
  }

  idea = @idea() else return
  @drop_trial()
  @mark(idea.cube, mark_of(not idea.is_bone))
}

pub fn Dig.marking(self) -> Marking {
  claim result.shown() == @shown()

  Marking { ink: @marks, trial: if @has_trial { @pencil } else { none } }
}

// A saved marking may have been damaged. It's ignored if its ink has the wrong length, and so is
// any pencil that the player couldn't have put there.
pub fn Dig.restore(edit self, marking: Marking) {
  spec fits = marking.ink.size == old @marks.size
  claim identical(@puzzle, old @puzzle)
  claim fits or identical(self, old self)
  claim every cube, mark in old @marks {
    @marks[cube] == if not fits or @is_revealed(cube) { mark } else { marking.ink[cube] }
  }

  // A trial comes back with its marks in the same order, and with who made each.
  claim if fits {
    @has_trial == (marking.trial is not none and not @is_solved())
  }

  claim if fits and @has_trial and marking.trial is some(pencil) and fits_beside(pencil, @marks) {
    @pencil == pencil
  }

  if marking.ink.size != @marks.size { return }
  @drop_trial()
  for cube, mark in marking.ink { @mark(cube, mark) }

  pencil = marking.trial else return
  if @is_solved() { return }
  @start_trial()
  spec ink = @marks
  for at, mark in pencil {
    invariant @has_trial and @marks == ink
    invariant if fits_beside(pencil, ink) { @pencil == pencil[..at] }

    if 0 <= mark.cube < @marks.size {
      @play(mark.cube, mark_of(mark.is_bone), is_auto: mark.is_auto)
    }
  }
}

// This goes by the rules, and not by the hidden fossil. Cubes that are still open count as rock.
pub fn Dig.is_solved(self) -> Bool {
  claim result == (sure_bone(@marks) == @puzzle.bone)

  @puzzle.scan.is_solved_by(sure_bone(@marks))
}

pub fn Dig.is_solved_in_pencil(self) -> Bool {
  claim result == (@has_trial and sure_bone(@shown()) == @puzzle.bone)

  @has_trial and @puzzle.scan.is_solved_by(sure_bone(@shown()))
}

// This is for a finished block, so it drops any trial.
pub fn Dig.fill_with_rock(edit self) {
  claim identical(@puzzle, old @puzzle) and not @has_trial
  claim every cube, mark in old @marks {
    @marks[cube] == if mark == :open { Mark.rock } else { mark }
  }

  @drop_trial()
  @marks = @marks.map(mark => if mark == :open { Mark.rock } else { mark })
}

pub fn Dig.count_pieces(self) -> Int {
  pieces_of(@puzzle.scan.block.solid, sure_bone(@shown())).size
}

fn Dig.mistakes(self) -> List<Int> {
  claim result.is_empty() == are_true(@marks, @puzzle.bone)
  claim every cube in result { 0 <= cube < @marks.size and @is_wrong(cube) }
  claim every cube in 0..@marks.size { result.has(cube) == @is_wrong(cube) }

  var cubes = List<Int>()
  for cube in 0..@marks.size {
    if @is_wrong(cube) { cubes.push(cube) }
  }

  cubes
}

fn Dig.is_wrong(self, cube: Int) -> Bool {
  @marks[cube] == if @puzzle.bone[cube] { Mark.rock } else { Mark.bone }
}

// Advice names some cubes. They're either all the wrong marks, or open cubes with their true mark.
pub spec fn Dig.is_helped_by(self, advice: Advice) -> Bool {
  match advice {
    :mistakes(cubes) => cubes.size > 0
      and (every cube in cubes { 0 <= cube < @marks.size })
      and every cube, mark in @marks {
        cubes.has(cube) == (mark != :open and mark != mark_of(@puzzle.bone[cube]))
      }
    :hint(hint) => hint.cubes.size > 0 and every cube in hint.cubes {
      @marks.get(cube) == :open and hint.mark == mark_of(@puzzle.bone[cube])
    }
  }
}

pub fn Dig.advice(self) -> Advice? {
  // A hint that built on a wrong mark would lead the player further astray.
  claim if result is some(:hint(_)) { are_true(@marks, @puzzle.bone) }

  claim if result is some(advice) { @is_helped_by(advice) }
  claim if result is some(:hint(hint)) { hint.has_true_count(@puzzle.scan, @marks) }

  // The player is never left stuck, whatever they've marked.
  claim (result is none) == (@marks == marks_of(@puzzle.bone))

  // No mark that's part of a solution is called wrong.
  claim if result is some(:mistakes(cubes)) {
    every bone: List<Bool> {
      if @puzzle.scan.is_solution(bone) and are_true(@puzzle.revealed, bone) {
        every cube in cubes { @marks[cube] != mark_of(bone[cube]) }
      }
    }
  }

  mistakes = @mistakes()
  if not mistakes.is_empty() { return :mistakes(mistakes) }
  proof a_solution_is_settled(@puzzle.scan, @puzzle.bone)
  proof true_marks_are_consistent(@puzzle.scan, @marks, @puzzle.bone)

  // So settled marks here would be the whole fossil, and the fossil has whatever is hinted here.
  prove builds_on(@marks, @puzzle.revealed) and builds_on(marks_of(@puzzle.bone), @marks)
  hint = try next_hint(@puzzle.scan, @marks)
  prove @marks[hint.cubes[0]] != marks_of(@puzzle.bone)[hint.cubes[0]]
  :hint(hint)
}

pub fn Advice.cubes(self) -> List<Int> {
  match self {
    :mistakes(cubes) => cubes
    :hint(hint) => hint.cubes
  }
}

// Mistakes are only rubbed out, so that the player can work those cubes out again.
pub fn Advice.mark(self) -> Mark {
  match self {
    :mistakes(_) => :open
    :hint(hint) => hint.mark
  }
}

// What's left of the advice after a change. It lapses once the player does anything but follow it.
pub fn Advice.remainder(self, before: [Mark], after: [Mark]) -> Advice? {
  advised = @cubes()
  for cube, mark in after {
    if mark != before[cube] and not (advised.has(cube) and mark == @mark()) { return none }
  }

  cubes = advised.filter(cube => after[cube] != @mark())
  if cubes.is_empty() { return none }
  match self {
    :mistakes(_) => :mistakes(cubes)
    :hint(hint) => :hint(Hint { ..hint, cubes })
  }
}

// A hint outlasts Auto rock. A list of mistakes doesn't, since the new rock may be wrong too.
pub fn Advice.after_fill(self, scan: Scan, before: [Mark], after: [Mark]) -> Advice? {
  claim if self is :hint(hint) {
    every cube in hint.cubes {
      if after[cube] == :open { result is some(:hint(rest)) and rest.cubes.has(cube) }
    }
  }

  claim if result is some(:hint(rest)) { rest.has_true_count(scan, after) }

  :hint(hint) = self else return @remainder(before, after)
  cubes = hint.cubes.filter(cube => after[cube] == :open)
  if cubes.is_empty() { none } else { :hint(Hint { ..hint, cubes }.recounted(scan, after)) }
}

// Advice that stays on show after a change is still right.
pub proof fn a_remainder_still_helps(before: Dig, after: Dig, advice: Advice) {
  require before.is_helped_by(advice) and after.puzzle.bone == before.puzzle.bone
  claim if advice.remainder(before.marks, after.marks) returns some(rest) {
    after.is_helped_by(rest)
  }
}

// Advice that stays on show after a fill is still right.
pub proof fn advice_still_helps_after_a_fill(before: Dig, after: Dig, advice: Advice) {
  require before.is_helped_by(advice) and after.puzzle.bone == before.puzzle.bone
  claim if advice.after_fill(after.puzzle.scan, before.marks, after.marks) returns some(rest) {
    after.is_helped_by(rest)
  }
}

// Hint finds the same advice whatever is in pencil.
pub proof fn advice_ignores_pencil(one: Dig, other: Dig) {
  require identical(one.puzzle, other.puzzle) and one.marks == other.marks
  claim if one.advice() returns advice and other.advice() returns same { advice == same }
}

// Advice stays on show, whole, through any change that leaves the ink alone.
pub proof fn advice_outlasts_pencil(dig: Dig, advice: Advice) {
  require dig.is_helped_by(advice)
  claim if advice.remainder(dig.marks, dig.marks) returns rest { rest == advice }
}

// A fill may come at any point, and may be told of any earlier marks.
pub type TrialMove = play(cube: Int, mark: Mark) | fill(earlier: List<Mark>)

// Whatever is penciled or filled, Drop leaves the dig as it was before the trial. This is here only
// for its claim, and isn't a proof fn since it makes the moves.
pub fn after_a_dropped_trial(before: Dig, moves: [TrialMove]) -> Dig {
  require not before.has_trial and every move in moves {
    match move {
      :play(cube, _) => 0 <= cube < before.marks.size
      :fill(earlier) => earlier.size == before.marks.size
    }
  }

  claim identical(result, before)

  var dig = before
  dig.start_trial()
  for move in moves {
    // A move in a trial changes nothing but the pencil.
    invariant dig.has_trial and dig.marks == before.marks and identical(dig.puzzle, before.puzzle)

    match move {
      :play(cube, mark) => dig.play(cube, mark)
      :fill(earlier) => dig.fill_new_matches(earlier)
    }
  }

  dig.drop_trial()
  dig
}
