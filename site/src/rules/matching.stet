// Slices that have all their bone, so that the rest of them is rock.
import ./grid { Grid }
import ./marks { Mark, sure_bone }
import ./scan { Scan, patch_sizes }

// This goes by the slice's marks, right or wrong. It's what brings up Fill rock.
pub fn has_all_bone(flat: Grid, reading: [Int], marks: [Mark]) -> Bool {
  patch_sizes(flat, sure_bone(marks)) == reading
}

// The cubes of each slice that matches after a move and didn't before, in reading order.
pub fn newly_matched_cubes(scan: Scan, before: [Mark], after: [Mark]) -> List<Int> {
  var cubes = List<Int>()
  for index, slice in scan.block.slices {
    matches_now = has_all_bone(scan.block.flat, scan.readings[index], slice.cut(after))
    if matches_now and not has_all_bone(scan.block.flat, scan.readings[index], slice.cut(before)) {
      cubes.extend(slice.cubes)
    }
  }

  cubes
}
