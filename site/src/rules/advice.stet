// What the Hint button points out, and how long that stays on show. It goes by the ink alone.
import ./dig { Dig }
import ./hints { Hint, next_hint }
import ./marks { Mark, are_true, builds_on, mark_of, marks_of }
import ./scan { Scan }
import ./settled { a_solution_is_settled, true_marks_are_consistent }

pub type Advice = mistakes(List<Int>) | hint(Hint)

pub fn Advice.cubes(self) -> List<Int> {
  match self {
    :mistakes(cubes) => cubes
    :hint(hint) => hint.cubes
  }
}

// Mistakes are only rubbed out, so that the player can work those cubes out again.
pub fn Advice.mark(self) -> Mark {
  match self {
    :mistakes(_) => :open
    :hint(hint) => hint.mark
  }
}

// Advice names some cubes. They're either all the wrong marks, or open cubes with their true mark.
pub spec fn Advice.helps(self, dig: Dig) -> Bool {
  match self {
    :mistakes(cubes) => cubes.size > 0
      and (every cube in cubes { 0 <= cube < dig.ink.size })
      and every cube, mark in dig.ink {
        cubes.has(cube) == (mark != :open and mark != mark_of(dig.puzzle.bone[cube]))
      }
    :hint(hint) => hint.cubes.size > 0 and every cube in hint.cubes {
      dig.ink.get(cube) == :open and hint.mark == mark_of(dig.puzzle.bone[cube])
    }
  }
}

pub fn advice_for(dig: Dig) -> Advice? {
  // A hint that built on a wrong mark would lead the player further astray.
  claim if result is some(:hint(_)) { are_true(dig.ink, dig.puzzle.bone) }

  claim if result is some(advice) { advice.helps(dig) }
  claim if result is some(:hint(hint)) { hint.has_true_count(dig.puzzle.scan, dig.ink) }

  // The player is never left stuck, whatever they've marked.
  claim (result is none) == (dig.ink == marks_of(dig.puzzle.bone))

  // No mark that's part of a solution is called wrong.
  claim if result is some(:mistakes(cubes)) {
    every bone: List<Bool> {
      if dig.puzzle.scan.is_solution(bone) and are_true(dig.puzzle.revealed, bone) {
        every cube in cubes { dig.ink[cube] != mark_of(bone[cube]) }
      }
    }
  }

  mistakes = mistakes_in(dig)
  if not mistakes.is_empty() { return :mistakes(mistakes) }
  proof a_solution_is_settled(dig.puzzle.scan, dig.puzzle.bone)
  proof true_marks_are_consistent(dig.puzzle.scan, dig.ink, dig.puzzle.bone)

  // So settled marks here would be the whole fossil, and the fossil has whatever is hinted here.
  prove builds_on(dig.ink, dig.puzzle.revealed) and builds_on(marks_of(dig.puzzle.bone), dig.ink)
  hint = try next_hint(dig.puzzle.scan, dig.ink)
  prove dig.ink[hint.cubes[0]] != marks_of(dig.puzzle.bone)[hint.cubes[0]]
  :hint(hint)
}

fn mistakes_in(dig: Dig) -> List<Int> {
  claim result.is_empty() == are_true(dig.ink, dig.puzzle.bone)
  claim every cube in result { 0 <= cube < dig.ink.size and is_wrong(dig, cube) }
  claim every cube in 0..dig.ink.size { result.has(cube) == is_wrong(dig, cube) }

  var cubes = List<Int>()
  for cube in 0..dig.ink.size {
    if is_wrong(dig, cube) { cubes.push(cube) }
  }

  cubes
}

fn is_wrong(dig: Dig, cube: Int) -> Bool {
  dig.ink[cube] == if dig.puzzle.bone[cube] { Mark.rock } else { Mark.bone }
}

// What may have changed the ink. Undo, Redo and another tab's save all restore a marking.
pub type Cause = move | auto_rock | restore

// What's left of the advice when the ink has gone from `before` to `after`.
pub fn Advice.after(self, cause: Cause, scan: Scan, before: [Mark], after: [Mark]) -> Advice? {
  match cause {
    :move => @after_move(before, after)
    :auto_rock => @after_auto_rock(scan, before, after)

    // If a change of pencil took the advice away, asking again would cost another hint.
    :restore => if after == before { self } else { none }
  }
}

// Advice lapses once the player does anything but follow it.
fn Advice.after_move(self, before: [Mark], after: [Mark]) -> Advice? {
  advised = @cubes()
  for cube, mark in after {
    if mark != before[cube] and not (advised.has(cube) and mark == @mark()) { return none }
  }

  cubes = advised.filter(cube => after[cube] != @mark())
  if cubes.is_empty() { return none }
  match self {
    :mistakes(_) => :mistakes(cubes)
    :hint(hint) => :hint(Hint { ..hint, cubes })
  }
}

// A hint outlasts Auto rock. A list of mistakes doesn't, since the new rock may be wrong too.
fn Advice.after_auto_rock(self, scan: Scan, before: [Mark], after: [Mark]) -> Advice? {
  claim if self is :hint(hint) {
    every cube in hint.cubes {
      if after[cube] == :open { result is some(:hint(rest)) and rest.cubes.has(cube) }
    }
  }

  claim if result is some(:hint(rest)) { rest.has_true_count(scan, after) }

  :hint(hint) = self else return @after_move(before, after)
  cubes = hint.cubes.filter(cube => after[cube] == :open)
  if cubes.is_empty() { none } else { :hint(Hint { ..hint, cubes }.recounted(scan, after)) }
}
