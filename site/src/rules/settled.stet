// Marks are settled if they contradict nothing and leave the hint methods nothing to say. Only the
// proofs use this.
//
// Each hint is proved to be already marked in all the settled marks that build on its own. A
// solution is settled, so the hints are true. And marks that get no hint are settled, so they have
// all that the generator's hints found, which is the whole block.
import ./block { Slice }
import ./grid { Grid }
import ./joins { can_join_with, can_join_without, could_be_fossil }
import ./layouts { few_layouts_stay_few, has_few_layouts, is_layout }
import ./marks { Mark, are_true, builds_on, marks_of }
import ./plausible { faults_stay, is_plausible, true_marks_are_plausible }
import ./scan { Scan, bone_in, is_whole_body, patch_sizes }

pub spec fn is_settled(scan: Scan, marks: [Mark]) -> Bool {
  marks.size == scan.block.size()
    and scan.readings.size == scan.block.slices.size
    and is_skeleton_settled(scan.block.solid, marks)
    and every i, slice in scan.block.slices {
      is_slice_settled(scan.block.flat, scan.readings[i], marks_in(slice, marks))
    }
}

pub spec fn is_skeleton_settled(solid: Grid, marks: [Mark]) -> Bool {
  (any body: List<Int> { could_be_fossil(solid, marks, body) }) and every cube in 0..marks.size {
    if marks[cube] == :open {
      can_join_with(solid, marks, cube) and can_join_without(solid, marks, cube)
    }
  }
}

pub spec fn is_slice_settled(flat: Grid, reading: [Int], marks: [Mark]) -> Bool {
  opaque

  (any layout: List<Mark> { is_layout(flat, reading, marks, layout) })
    and no_mark_is_a_fault(flat, reading, marks)
    and if has_few_layouts(reading, marks) { layouts_disagree(flat, reading, marks) }
}

pub spec fn no_mark_is_a_fault(flat: Grid, reading: [Int], marks: [Mark]) -> Bool {
  every cell in 0..marks.size {
    if marks[cell] == :open { takes_either_mark(flat, reading, marks, cell) }
  }
}

pub spec fn takes_either_mark(flat: Grid, reading: [Int], marks: [Mark], cell: Int) -> Bool {
  0 <= cell < marks.size
    and is_plausible(flat, reading, marks.with_item_at(cell, :bone))
    and is_plausible(flat, reading, marks.with_item_at(cell, :rock))
}

pub spec fn layouts_disagree(flat: Grid, reading: [Int], marks: [Mark]) -> Bool {
  every cell in 0..marks.size {
    if marks[cell] == :open {
      not is_in_every_layout(flat, reading, marks, cell, :bone)
        and not is_in_every_layout(flat, reading, marks, cell, :rock)
    }
  }
}

pub spec fn is_in_every_layout(
  flat: Grid,
  reading: [Int],
  marks: [Mark],
  cell: Int,
  mark: Mark,
) -> Bool {
  0 <= cell < marks.size and every layout: List<Mark> {
    if is_layout(flat, reading, marks, layout) { layout[cell] == mark }
  }
}

pub spec fn marks_in(slice: Slice, marks: [Mark]) -> List<Mark> {
  slice.cubes.map(cube => marks.get(cube) else Mark.open)
}

// However this slice comes to be settled, the cell has this mark.
pub spec fn is_forced(flat: Grid, reading: [Int], marks: [Mark], cell: Int, mark: Mark) -> Bool {
  0 <= cell < marks.size and every end: List<Mark> {
    if builds_on(end, marks) and is_slice_settled(flat, reading, end) { end[cell] == mark }
  }
}

pub proof fn a_fault_forces_the_other_mark(
  flat: Grid,
  reading: [Int],
  marks: [Mark],
  cell: Int,
  tried: Mark,
  other: Mark,
) {
  require 0 <= cell < marks.size and tried != :open and other != :open and tried != other
  require not is_plausible(flat, reading, marks.with_item_at(cell, tried))
  claim is_forced(flat, reading, marks, cell, other)

  prove every end: List<Mark> {
    if builds_on(end, marks) and is_slice_settled(flat, reading, end) { end[cell] == other }
  } by {
    prove if end[cell] != other {
      is_plausible(flat, reading, marks.with_item_at(cell, tried))
    } by {
      faults_stay(flat, reading, marks.with_item_at(cell, tried), end.with_item_at(cell, tried))
    }
  }
}

pub proof fn agreeing_layouts_force_a_mark(
  flat: Grid,
  reading: [Int],
  marks: [Mark],
  cell: Int,
  mark: Mark,
) {
  require has_few_layouts(reading, marks) and is_in_every_layout(flat, reading, marks, cell, mark)
  claim is_forced(flat, reading, marks, cell, mark)

  prove every end: List<Mark> {
    if builds_on(end, marks) and is_slice_settled(flat, reading, end) { end[cell] == mark }
  } by {
    few_layouts_stay_few(reading, marks, end)
  }
}

pub proof fn joins_force_marks(scan: Scan, marks: [Mark]) {
  claim every end: List<Mark> {
    if builds_on(end, marks) and is_settled(scan, end) {
      every cube in 0..marks.size {
        (can_join_without(scan.block.solid, marks, cube) or end[cube] == :bone)
          and (can_join_with(scan.block.solid, marks, cube) or end[cube] == :rock)
      }
    }
  }
}

// Some body and some layout of each slice fit these marks.
pub spec fn is_consistent(scan: Scan, marks: [Mark]) -> Bool {
  scan.readings.size == scan.block.slices.size
    and (any body: List<Int> { could_be_fossil(scan.block.solid, marks, body) })
    and every i, slice in scan.block.slices {
      any layout: List<Mark> {
        is_layout(scan.block.flat, scan.readings[i], marks_in(slice, marks), layout)
      }
    }
}

pub proof fn true_marks_are_consistent(scan: Scan, marks: [Mark], bone: [Bool]) {
  require scan.is_solution(bone) and are_true(marks, bone)
  claim is_consistent(scan, marks)

  prove every i, slice in scan.block.slices {
    is_layout(
      scan.block.flat,
      scan.readings[i],
      marks_in(slice, marks),
      marks_in(slice, marks_of(bone)),
    )
  } by {
    true_marks_are_plausible(scan.block.flat, marks_in(slice, marks_of(bone)), bone_in(slice, bone))
  }
}

pub proof fn a_solution_is_settled(scan: Scan, bone: [Bool]) {
  require scan.is_solution(bone)
  claim is_settled(scan, marks_of(bone))

  true_marks_are_consistent(scan, marks_of(bone), bone)
}
