// Follows the hints as far as they go.
import ./hints { skeleton_hints, slice_hints }
import ./joins { is_needed_to_join }
import ./marks { Mark, count_of, open_cells }
import ./scan { Scan }

pub fn can_finish(scan: Scan, marks: [Mark]) -> Bool { not deduce(scan, marks).has(:open) }

// Whether the slices alone get stuck at a point where a cube is needed to join the skeleton.
pub fn needs_a_join(scan: Scan, marks: [Mark]) -> Bool {
  known = deduce_in_slices(scan, marks)
  open_cells(known).any(cube => is_needed_to_join(scan.block.solid, known, cube))
}

// The skeleton's hints are slow to find, so they wait until the slices have nothing more to give.
pub fn deduce(scan: Scan, take marks: List<Mark>) -> List<Mark> {
  loop {
    marks = deduce_in_slices(scan, marks)
    hints = skeleton_hints(scan.block.solid, marks)
    if hints.is_empty() { return marks }
    for hint in hints { hint.apply(edit marks) }
  }
}

fn deduce_in_slices(scan: Scan, take marks: List<Mark>) -> List<Mark> {
  // A slice is only worth another look once it has fewer open cubes than at the last.
  var open_at_last_look = List.filled(scan.readings.size, marks.size)
  loop {
    open_before = count_of(marks, :open)
    for index, slice in scan.block.slices {
      open = slice.cubes.count(cube => marks[cube] == :open)
      if open == open_at_last_look[index] { continue }
      open_at_last_look[index] = open
      for hint in slice_hints(scan, index, marks) { hint.apply(edit marks) }
    }

    if count_of(marks, :open) == open_before { return marks }
  }
}
