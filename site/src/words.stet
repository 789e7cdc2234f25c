// What the page says about a dig.
import ./rules/advice { Advice }
import ./rules/dig { Dig }
import ./rules/faults { fault_in }
import ./rules/hints { Hint }
import ./rules/joins { is_cut_apart }
import ./rules/marks { count_of }

const welcome = "The numbers under a slice are the sizes of its separate patches of bone, and all the bone is one body. Click or drag to mark cubes."
const invitation = "A trial is on. Pencil a guess, and see what follows from it."

pub fn status(dig: Dig, advice: Advice?) -> Text {
  match advice {
    some(:hint(hint)) if hint.cubes.size == 1 => "The gold cube is {hint.mark.name}."
    some(:hint(hint)) => "The {hint.cubes.size} gold cubes are {hint.mark.name}."
    some(:mistakes([_])) => "The mark in the red frame is wrong."
    some(:mistakes(cubes)) => "The {cubes.size} marks in red frames are wrong."
    none if dig.is_untouched() => welcome
    none => first_fault(dig) else verdict(dig) else progress(dig)
  }
}

// What the marks come to in the block as a whole. No slice shows it, so it's said under advice too.
pub fn verdict(dig: Dig) -> Text? {
  if dig.is_solved_in_pencil() { return "That fits. Keep it to finish the block." }
  if is_cut_apart(dig.puzzle.scan.block.solid, dig.shown()) and first_fault(dig) is none {
    return "Rock has cut the skeleton apart."
  }

  none
}

pub fn reason(dig: Dig, hint: Hint) -> Text {
  slices = dig.puzzle.scan.block.slices
  one_of_them = if hint.cubes.size == 1 { "it" } else { "any of them" }
  other_mark = if hint.mark == :bone { "rock" } else { "bone" }
  match hint.reason {
    :joins(_) =>
      "It's needed to join the skeleton: every way from the green bone to the rest goes through it."
    :cut_off => "Rock is in the way, so the skeleton can't reach {one_of_them}."
    :avoids(slice, fault) =>
      "If {one_of_them} were {other_mark}, {slices[slice].title()} would have {fault.phrase}."
    :every_layout(slice, 1) =>
      "There's only one way left to fit the patches into {slices[slice].title()}."
    :every_layout(slice, layouts) => "That's so in each of the {layouts} ways left to fit the patches into {slices[slice].title()}."
  }
}

fn first_fault(dig: Dig) -> Text? {
  scan = dig.puzzle.scan
  shown = dig.shown()
  for index, slice in scan.block.slices {
    fault = fault_in(scan.block.flat, scan.readings[index], slice.cut(shown)) else continue
    return "{slice.title()} has {fault.phrase}."
  }

  none
}

fn progress(dig: Dig) -> Text {
  if dig.has_trial and dig.pencil.is_empty() { return invitation }
  (marked, total) = (count_of(dig.shown(), :bone), dig.puzzle.bone.count(is_bone => is_bone))
  pieces = dig.count_pieces()
  reminder = if pieces > 1 { " They all have to join up, face to face." } else { "" }
  "{marked} of {total} bone cubes are marked, in {pieces.with_noun("piece", "pieces")}.{reminder}"
}
