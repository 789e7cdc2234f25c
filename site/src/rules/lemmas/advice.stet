// Advice stays right for as long as it's on show, and pencil has no effect on it.
import ../advice { Advice, Cause, advice_for }
import ../dig { Dig }

// Advice that stays on show after a change is still right, whatever caused the change.
pub proof fn advice_still_helps(before: Dig, after: Dig, advice: Advice, cause: Cause) {
  require advice.helps(before) and after.puzzle.bone == before.puzzle.bone
  claim if advice.after(cause, after.puzzle.scan, before.ink, after.ink) returns some(rest) {
    rest.helps(after)
  }
}

// Hint finds the same advice whatever is in pencil.
pub proof fn advice_ignores_pencil(one: Dig, other: Dig) {
  require identical(one.puzzle, other.puzzle) and one.ink == other.ink
  claim if advice_for(one) returns advice and advice_for(other) returns same { advice == same }
}

// Advice stays on show, whole, through any move, Undo, Redo or save that leaves the ink alone.
pub proof fn advice_outlasts_pencil(dig: Dig, advice: Advice, cause: Cause) {
  require advice.helps(dig) and cause != :auto_rock
  claim if advice.after(cause, dig.puzzle.scan, dig.ink, dig.ink) returns rest { rest == advice }
}
