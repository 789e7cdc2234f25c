// Follows the hints as far as they go.
import ./hints { Hint, follows_in_the_block, skeleton_hints, slice_hints }
import ./joins { needed_to_join }
import ./marks { Mark, builds_on, count_of }
import ./scan { Scan }
import ./settled { is_settled }

// Whichever way the hints are followed from `start`, they don't run out before they have `marks`.
spec fn leads_to(scan: Scan, start: [Mark], marks: [Mark]) -> Bool {
  marks.size == start.size and every end: List<Mark> {
    if builds_on(end, start) and is_settled(scan, end) { builds_on(end, marks) }
  }
}

pub fn can_finish(scan: Scan, marks: [Mark]) -> Bool {
  claim if result {
    any full: List<Mark> { leads_to(scan, marks, full) and not full.has(:open) }
  }

  var solver = Solver(scan)
  solver.left_open(marks) == 0
}

// Whether the slices alone get stuck at a point where a cube is needed to join the skeleton.
pub fn needs_a_join(scan: Scan, marks: [Mark]) -> Bool {
  var solver = Solver(scan)
  not needed_to_join(scan.block.solid, solver.deduce_in_slices(marks)).is_empty()
}

// The generator solves one block hundreds of times from much the same start, so a solver remembers
// the hints for each slice and its marks.
pub type Solver { scan: Scan, remembered: Map<(Int, List<Mark>), List<Hint>> = Map() }
  claim every key, hints in @remembered {
    every hint in hints { hint.follows_in_slice(@scan, key.0, key.1) }
  }

pub fn Solver.new(scan: Scan) -> Solver { Solver { scan } }

pub fn Solver.left_open(edit self, marks: [Mark]) -> Int { count_of(@deduce(marks), :open) }

// The skeleton's hints are slow to find, so they wait until the slices have nothing more to give.
pub fn Solver.deduce(edit self, start: [Mark]) -> List<Mark> {
  require start.size == @scan.block.size()
  claim identical(@scan, old @scan) and leads_to(@scan, start, result)

  var marks: List<Mark> = start
  loop {
    marks = @deduce_in_slices(marks)
    hints = skeleton_hints(@scan, marks)
    if hints.is_empty() { return marks }
    follow(@scan, hints, edit marks)
  }
}

fn Solver.deduce_in_slices(edit self, take marks: List<Mark>) -> List<Mark> {
  require marks.size == @scan.block.size()
  claim identical(@scan, old @scan) and leads_to(@scan, old marks, result)

  loop {
    invariant identical(@scan, old @scan) and leads_to(@scan, old marks, marks)

    open_before = count_of(marks, :open)
    for index, slice in @scan.block.slices {
      key = (index, slice.cut(marks))
      if not @remembered.has(key) { @remembered[copy key] = slice_hints(@scan, index, marks) }
      hints = @remembered[key]
      prove every hint in hints { hint.follows_from(@scan, marks) } by {
        follows_in_the_block(hint, @scan, index, marks)
      }

      follow(@scan, hints, edit marks)
    }

    if count_of(marks, :open) == open_before { return marks }
  }
}

fn follow(scan: Scan, hints: [Hint], edit marks: [Mark]) {
  proved require every hint in hints { hint.follows_from(scan, marks) }
  claim leads_to(scan, old marks, marks)

  for hint in hints { hint.apply(edit marks) }
}
