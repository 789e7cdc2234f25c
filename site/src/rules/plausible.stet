// What it means for a partly marked slice to have no fault. Only the proofs use this.
import ./counting {
  a_part_is_no_larger, counts_by_piece, is_part_of, lies_in_a_piece, no_more_than_their_parts,
}
import ./grid { Grid }
import ./marks { Mark, are_true, builds_on, count_of, marks_of, possible_bone, sure_bone }
import ./pieces { are_pieces, has_no_repeats, is_joined, pieces_of, stays_on_one_side }
import ./scan { patch_sizes }

part lemmas/plausible

pub spec fn is_plausible(flat: Grid, reading: [Int], marks: [Mark]) -> Bool {
  opaque

  marks.size == flat.size()
    and can_add_up(reading, marks)
    and lists_finished_patches(flat, reading, marks)
    and has_none_too_large(flat, reading, marks)
    and has_none_cramped(flat, reading, marks)
    and pockets_of(flat, marks).count(pocket => has_bone(marks, pocket)) <= reading.size
    and has_room(flat, reading, marks)
}

pub spec fn can_add_up(reading: [Int], marks: [Mark]) -> Bool {
  count_of(marks, :bone) <= reading.sum() <= marks.size - count_of(marks, :rock)
}

pub spec fn lists_finished_patches(flat: Grid, reading: [Int], marks: [Mark]) -> Bool {
  every size: Int {
    count_finished(marks, pockets_of(flat, marks), size) <= reading.count_of(size)
  }
}

pub spec fn has_none_too_large(flat: Grid, reading: [Int], marks: [Mark]) -> Bool {
  every run: List<Int> {
    if is_growing(flat, marks, run) {
      any size in reading { is_wanted(flat, reading, marks, size) and run.size <= size }
    }
  }
}

pub spec fn has_none_cramped(flat: Grid, reading: [Int], marks: [Mark]) -> Bool {
  every pocket in pockets_of(flat, marks) {
    if has_bone(marks, pocket) and not is_all_bone(marks, pocket) {
      any size in reading {
        is_wanted(flat, reading, marks, size) and size <= pocket.size
      }
    }
  }
}

pub spec fn has_room(flat: Grid, reading: [Int], marks: [Mark]) -> Bool {
  every size in reading {
    if is_wanted(flat, reading, marks, size) { has_room_for(flat, marks, size) }
  }
}

pub spec fn has_room_for(flat: Grid, marks: [Mark], size: Int) -> Bool {
  any pocket in pockets_of(flat, marks) { not is_all_bone(marks, pocket) and size <= pocket.size }
}

// A patch of this size is still to be found.
pub spec fn is_wanted(flat: Grid, reading: [Int], marks: [Mark], size: Int) -> Bool {
  count_finished(marks, pockets_of(flat, marks), size) < reading.count_of(size)
}

pub spec fn count_finished(marks: [Mark], pockets: [List<Int>], size: Int) -> Int {
  pockets.count(pocket => is_all_bone(marks, pocket) and pocket.size == size)
}

// This bone hangs together, and isn't yet walled in.
pub spec fn is_growing(flat: Grid, marks: [Mark], run: [Int]) -> Bool {
  has_no_repeats(run)
    and is_joined(flat, run)
    and is_all_bone(marks, run)
    and any pocket in pockets_of(flat, marks) {
      is_part_of(run, pocket) and not is_all_bone(marks, pocket)
    }
}

pub spec fn pockets_of(flat: Grid, marks: [Mark]) -> List<List<Int>> {
  opaque

  claim if marks.size == flat.size() { are_pieces(flat, possible_bone(marks), result) }

  if marks.size == flat.size() { pieces_of(flat, possible_bone(marks)) } else { [] }
}

pub spec fn is_all_bone(marks: [Mark], cells: [Int]) -> Bool {
  every cell in cells { 0 <= cell < marks.size and marks[cell] == :bone }
}

pub spec fn has_bone(marks: [Mark], cells: [Int]) -> Bool {
  any cell in cells { 0 <= cell < marks.size and marks[cell] == :bone }
}

pub spec fn count_bone(marks: [Mark], cells: [Int]) -> Int {
  cells.count(cell => marks.get(cell) == :bone)
}

// More marks never make a faulty slice sound.
pub proof fn faults_stay(flat: Grid, reading: [Int], marks: [Mark], more: [Mark]) {
  require builds_on(more, marks) and is_plausible(flat, reading, more)
  claim is_plausible(flat, reading, marks)

  prove every size: Int {
    count_finished(marks, pockets_of(flat, marks), size) <= reading.count_of(size)
  } by {
    finished_patches_stay(flat, marks, more, size)
  }

  too_large_stays(flat, reading, marks, more)
  cramped_stays(flat, reading, marks, more)
  parted_bone_stays_parted(flat, marks, more)
  no_room_stays(flat, reading, marks, more)
}

// A full slice has a fault unless its patches have the listed sizes.
pub proof fn a_full_slice_has_to_match(flat: Grid, reading: [Int], marks: [Mark]) {
  require marks.size == flat.size() and not marks.has(:open)
  claim is_plausible(flat, reading, marks)
    == is_permutation(reading, patch_sizes(flat, sure_bone(marks)))

  pockets = pockets_of(flat, marks)
  prove possible_bone(marks) == sure_bone(marks)
  prove pockets == pieces_of(flat, sure_bone(marks))
  prove every pocket in pockets { is_all_bone(marks, pocket) }
  all_are_finished(marks, pockets)
  all_bone_is_in_pockets(flat, marks)
  counts_add_up(marks)
  sizes = pockets.map(patch => Int(patch.size))
  prove is_plausible(flat, reading, marks) == is_permutation(reading, sizes)
}

// Marks that can still be finished have no fault.
pub proof fn true_marks_are_plausible(flat: Grid, marks: [Mark], bone: [Bool]) {
  require bone.size == flat.size() and are_true(marks, bone)
  claim is_plausible(flat, patch_sizes(flat, bone), marks)

  full = marks_of(bone)
  a_full_slice_has_to_match(flat, patch_sizes(flat, bone), full)
  faults_stay(flat, patch_sizes(flat, bone), marks, full)
}
