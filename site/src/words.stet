// What the page says about a dig.
import ./rules/dig { Dig }
import ./rules/faults { fault_in }
import ./rules/marks { count_of }

const welcome = "The numbers under a slice are the sizes of its separate patches of bone, and all the bone is one body. Click or drag to mark cubes."

pub fn status(dig: Dig) -> Text {
  if dig.is_untouched() { welcome } else { first_fault(dig) else progress(dig) }
}

fn first_fault(dig: Dig) -> Text? {
  scan = dig.puzzle.scan
  for index, slice in scan.block.slices {
    fault = fault_in(scan.block.flat, scan.readings[index], slice.cut(dig.marks)) else continue
    return "{slice.title()} has {fault.phrase}."
  }

  none
}

fn progress(dig: Dig) -> Text {
  (marked, total) = (count_of(dig.marks, :bone), dig.puzzle.bone.count(is_bone => is_bone))
  pieces = dig.count_pieces()
  reminder = if pieces > 1 { " They all have to join up, face to face." } else { "" }
  "{marked} of {total} bone cubes are marked, in {pieces.with_noun("piece", "pieces")}.{reminder}"
}
