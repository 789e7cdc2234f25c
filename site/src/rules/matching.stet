// Slices that have all their bone, so that the rest of them is rock.
import ./grid { Grid }
import ./marks { Mark, are_true, count_of, marks_of, sure_bone }
import ./plausible { true_marks_are_plausible }
import ./scan { Scan, bone_in, patch_sizes }
import ./settled { marks_in }

// This goes by the slice's marks, right or wrong. It's what brings up Fill rock.
pub fn has_all_bone(flat: Grid, reading: [Int], marks: [Mark]) -> Bool {
  patch_sizes(flat, sure_bone(marks)) == reading
}

pub spec fn slice_matches(scan: Scan, index: Int, marks: [Mark]) -> Bool {
  0 <= index < min(scan.readings.size, scan.block.slices.size)
    and patch_sizes(scan.block.flat, sure_bone(marks_in(scan.block.slices[index], marks)))
      == scan.readings[index]
}

// One of the cube's slices matches after a move, and didn't before.
pub spec fn is_newly_matched(scan: Scan, before: [Mark], after: [Mark], cube: Int) -> Bool {
  any index, slice in scan.block.slices {
    slice.cubes.has(cube)
      and slice_matches(scan, index, after)
      and not slice_matches(scan, index, before)
  }
}

// These come slice by slice, in reading order.
pub fn newly_matched_cubes(scan: Scan, before: [Mark], after: [Mark]) -> List<Int> {
  require before.size == scan.block.size() and after.size == scan.block.size()
  claim every cube: Int {
    result.has(cube) == is_newly_matched(scan, before, after, cube)
  }

  var cubes = List<Int>()
  for index, slice in scan.block.slices {
    invariant every cube: Int {
      cubes.has(cube) == any done in 0..index {
        scan.block.slices[done].cubes.has(cube)
          and slice_matches(scan, done, after)
          and not slice_matches(scan, done, before)
      }
    }

    matches_now = has_all_bone(scan.block.flat, scan.readings[index], slice.cut(after))
    if matches_now and not has_all_bone(scan.block.flat, scan.readings[index], slice.cut(before)) {
      cubes.extend(slice.cubes)
    }
  }

  cubes
}

// If the marks are true, a slice that matches has no bone left to find.
pub proof fn the_rest_is_rock(scan: Scan, marks: [Mark], bone: [Bool], index: Int) {
  require scan.is_solution(bone) and are_true(marks, bone) and slice_matches(scan, index, marks)
  claim every cube in scan.block.slices[index].cubes { marks[cube] == :bone or not bone[cube] }

  slice = scan.block.slices[index]
  has_no_more_bone(scan.block.flat, marks_in(slice, marks), bone_in(slice, bone))
}

// One more true bone would be more than the patches add up to, and true marks have no such fault.
proof fn has_no_more_bone(flat: Grid, marks: [Mark], bone: [Bool]) {
  require bone.size == flat.size() and are_true(marks, bone)
  require patch_sizes(flat, sure_bone(marks)) == patch_sizes(flat, bone)
  claim every cell, mark in marks { mark == :bone or not bone[cell] }

  full = marks_of(sure_bone(marks))
  true_marks_are_plausible(flat, full, sure_bone(marks))
  prove count_of(marks, :bone) == patch_sizes(flat, bone).sum()
  prove every cell, mark in marks { mark == :bone or not bone[cell] } by {
    if bone[cell] {
      true_marks_are_plausible(flat, marks.with_item_at(cell, :bone), bone)
    }
  }
}
