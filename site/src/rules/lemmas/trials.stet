// A trial that's dropped leaves no trace. The page never runs this.
import ../dig { Dig }
import ../marks { Mark }

// A fill may come at any point, and may be told of any earlier marks.
pub type TrialMove = play(cube: Int, mark: Mark) | fill(earlier: List<Mark>)

// Whatever is penciled or filled, Drop leaves the dig as it was before the trial. This is here only
// for its claim, and isn't a proof fn since it makes the moves.
pub fn after_a_dropped_trial(before: Dig, moves: [TrialMove]) -> Dig {
  require not before.has_trial and every move in moves {
    match move {
      :play(cube, _) => 0 <= cube < before.ink.size
      :fill(earlier) => earlier.size == before.ink.size
    }
  }

  claim identical(result, before)

  var dig = before
  dig.start_trial()
  for move in moves {
    // A move in a trial changes nothing but the pencil.
    invariant dig.has_trial and dig.ink == before.ink and identical(dig.puzzle, before.puzzle)

    match move {
      :play(cube, mark) => dig.put_ink_or_pencil(cube, mark)
      :fill(earlier) => dig.add_auto_rock(earlier)
    }
  }

  dig.drop_trial()
  dig
}
