// What it means for a partly marked slice to have no fault. Only the proofs use this.
import ./counting { a_part_is_no_larger, is_part_of, lies_in_a_piece, no_more_than_their_parts }
import ./grid { Grid }
import ./marks { Mark, builds_on, count_of, possible_bone }
import ./pieces { are_pieces, has_no_repeats, is_joined, pieces_of, stays_on_one_side }

part lemmas/plausible

pub spec fn is_plausible(flat: Grid, reading: [Int], marks: [Mark]) -> Bool {
  opaque

  marks.size == flat.size()
    and can_add_up(reading, marks)
    and lists_finished_patches(flat, reading, marks)
    and has_none_too_large(flat, reading, marks)
    and has_none_cramped(flat, reading, marks)
    and pockets_of(flat, marks).count(pocket => has_bone(marks, pocket)) <= reading.size
    and has_room(flat, reading, marks)
}

pub spec fn can_add_up(reading: [Int], marks: [Mark]) -> Bool {
  count_of(marks, :bone) <= reading.sum() <= marks.size - count_of(marks, :rock)
}

pub spec fn lists_finished_patches(flat: Grid, reading: [Int], marks: [Mark]) -> Bool {
  every size: Int {
    count_finished(marks, pockets_of(flat, marks), size) <= reading.count_of(size)
  }
}

pub spec fn has_none_too_large(flat: Grid, reading: [Int], marks: [Mark]) -> Bool {
  every run: List<Int> {
    if is_growing(flat, marks, run) {
      any size in reading { is_wanted(flat, reading, marks, size) and run.size <= size }
    }
  }
}

pub spec fn has_none_cramped(flat: Grid, reading: [Int], marks: [Mark]) -> Bool {
  every pocket in pockets_of(flat, marks) {
    if has_bone(marks, pocket) and not is_all_bone(marks, pocket) {
      any size in reading {
        is_wanted(flat, reading, marks, size) and size <= pocket.size
      }
    }
  }
}

pub spec fn has_room(flat: Grid, reading: [Int], marks: [Mark]) -> Bool {
  every size in reading {
    if is_wanted(flat, reading, marks, size) { has_room_for(flat, marks, size) }
  }
}

pub spec fn has_room_for(flat: Grid, marks: [Mark], size: Int) -> Bool {
  any pocket in pockets_of(flat, marks) { not is_all_bone(marks, pocket) and size <= pocket.size }
}

// A patch of this size is still to be found.
pub spec fn is_wanted(flat: Grid, reading: [Int], marks: [Mark], size: Int) -> Bool {
  count_finished(marks, pockets_of(flat, marks), size) < reading.count_of(size)
}

pub spec fn count_finished(marks: [Mark], pockets: [List<Int>], size: Int) -> Int {
  pockets.count(pocket => is_all_bone(marks, pocket) and pocket.size == size)
}

// This bone hangs together, and isn't yet walled in.
pub spec fn is_growing(flat: Grid, marks: [Mark], run: [Int]) -> Bool {
  has_no_repeats(run)
    and is_joined(flat, run)
    and is_all_bone(marks, run)
    and any pocket in pockets_of(flat, marks) {
      is_part_of(run, pocket) and not is_all_bone(marks, pocket)
    }
}

pub spec fn pockets_of(flat: Grid, marks: [Mark]) -> List<List<Int>> {
  opaque

  claim if marks.size == flat.size() { are_pieces(flat, possible_bone(marks), result) }

  if marks.size == flat.size() { pieces_of(flat, possible_bone(marks)) } else { [] }
}

pub spec fn is_all_bone(marks: [Mark], cells: [Int]) -> Bool {
  every cell in cells { 0 <= cell < marks.size and marks[cell] == :bone }
}

pub spec fn has_bone(marks: [Mark], cells: [Int]) -> Bool {
  any cell in cells { 0 <= cell < marks.size and marks[cell] == :bone }
}

// More marks never make a faulty slice sound.
pub proof fn faults_stay(flat: Grid, reading: [Int], marks: [Mark], more: [Mark]) {
  require builds_on(more, marks) and is_plausible(flat, reading, more)
  claim is_plausible(flat, reading, marks)

  counts_grow(marks, more, :bone)
  counts_grow(marks, more, :rock)
  prove every size: Int {
    count_finished(marks, pockets_of(flat, marks), size) <= reading.count_of(size)
  } by {
    finished_patches_stay(flat, marks, more, size)
  }

  too_large_stays(flat, reading, marks, more)
  cramped_stays(flat, reading, marks, more)
  parted_bone_stays_parted(flat, marks, more)
  no_room_stays(flat, reading, marks, more)
}
