// Follows the hints as far as they go.
import ./hints { Hint, skeleton_hints, slice_hints }
import ./joins { needed_to_join }
import ./marks { Mark, count_of }
import ./scan { Scan }

pub fn can_finish(scan: Scan, marks: [Mark]) -> Bool {
  var solver = Solver(scan)
  solver.left_open(marks) == 0
}

// Whether the slices alone get stuck at a point where a cube is needed to join the skeleton.
pub fn needs_a_join(scan: Scan, marks: [Mark]) -> Bool {
  var solver = Solver(scan)
  not needed_to_join(scan.block.solid, solver.deduce_in_slices(marks)).is_empty()
}

// The generator solves one block hundreds of times from much the same start, so a solver remembers
// the hints for each slice and its marks.
pub type Solver { scan: Scan, remembered: Map<(Int, List<Mark>), List<Hint>> = Map() }

pub fn Solver.new(scan: Scan) -> Solver { Solver { scan } }

pub fn Solver.left_open(edit self, marks: [Mark]) -> Int { count_of(@deduce(marks), :open) }

// The skeleton's hints are slow to find, so they wait until the slices have nothing more to give.
pub fn Solver.deduce(edit self, start: [Mark]) -> List<Mark> {
  var marks: List<Mark> = start
  loop {
    marks = @deduce_in_slices(marks)
    hints = skeleton_hints(@scan, marks)
    if hints.is_empty() { return marks }
    for hint in hints { hint.apply(edit marks) }
  }
}

fn Solver.deduce_in_slices(edit self, take marks: List<Mark>) -> List<Mark> {
  loop {
    open_before = count_of(marks, :open)
    for index, slice in @scan.block.slices {
      key = (index, slice.cut(marks))
      if not @remembered.has(key) { @remembered[copy key] = slice_hints(@scan, index, marks) }
      for hint in @remembered[key] { hint.apply(edit marks) }
    }

    if count_of(marks, :open) == open_before { return marks }
  }
}
