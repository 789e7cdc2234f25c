// Advice stays right for as long as it's on show, and pencil has no effect on it.
import ../advice { Advice, advice_for }
import ../dig { Dig }

// Advice that stays on show after a change is still right.
pub proof fn a_remainder_still_helps(before: Dig, after: Dig, advice: Advice) {
  require advice.helps(before) and after.puzzle.bone == before.puzzle.bone
  claim if advice.after_move(before.ink, after.ink) returns some(rest) { rest.helps(after) }
}

// Advice that stays on show after a fill is still right.
pub proof fn advice_still_helps_after_a_fill(before: Dig, after: Dig, advice: Advice) {
  require advice.helps(before) and after.puzzle.bone == before.puzzle.bone
  claim if advice.after_auto_rock(after.puzzle.scan, before.ink, after.ink) returns some(rest) {
    rest.helps(after)
  }
}

// Hint finds the same advice whatever is in pencil.
pub proof fn advice_ignores_pencil(one: Dig, other: Dig) {
  require identical(one.puzzle, other.puzzle) and one.ink == other.ink
  claim if advice_for(one) returns advice and advice_for(other) returns same { advice == same }
}

// Advice stays on show, whole, through any change that leaves the ink alone.
pub proof fn advice_outlasts_pencil(dig: Dig, advice: Advice) {
  require advice.helps(dig)
  claim if advice.after_move(dig.ink, dig.ink) returns rest { rest == advice }
}
