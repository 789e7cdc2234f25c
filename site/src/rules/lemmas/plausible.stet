// Why each fault stays as more is marked. Pockets only ever split, and a finished one can't change.
part of plausible

proof fn bone_stays_in_a_pocket(
  flat: Grid,
  marks: [Mark],
  more: [Mark],
  pocket: List<Int>,
  run: [Int],
) {
  require marks.size == flat.size()
    and builds_on(more, marks)
    and pockets_of(flat, marks).has(pocket)
  require is_joined(flat, run) and is_all_bone(marks, run) and is_part_of(run, pocket)
  claim any inner in pockets_of(flat, more) { is_part_of(run, inner) and is_part_of(inner, pocket) }

  lies_in_a_piece(flat, possible_bone(more), pockets_of(flat, more), run)
  prove every inner in pockets_of(flat, more) {
    if is_part_of(run, inner) { is_part_of(inner, pocket) }
  } by {
    stays_on_one_side(flat, possible_bone(marks), pocket, inner, inner.size)
  }
}

proof fn a_finished_patch_stays(flat: Grid, marks: [Mark], more: [Mark], pocket: List<Int>) {
  require marks.size == flat.size() and builds_on(more, marks)
  require pockets_of(flat, marks).has(pocket) and is_all_bone(marks, pocket)
  claim any same in pockets_of(flat, more) { is_same_patch(more, same, pocket) }

  bone_stays_in_a_pocket(flat, marks, more, pocket, pocket)
  prove every same in pockets_of(flat, more) {
    if is_part_of(pocket, same) and is_part_of(same, pocket) { is_same_patch(more, same, pocket) }
  } by {
    a_part_is_no_larger(same, pocket)
    a_part_is_no_larger(pocket, same)
  }
}

spec fn is_same_patch(more: [Mark], same: [Int], pocket: [Int]) -> Bool {
  is_all_bone(more, same)
    and same.size == pocket.size
    and is_part_of(same, pocket)
    and is_part_of(pocket, same)
}

proof fn finished_patches_stay(flat: Grid, marks: [Mark], more: [Mark], size: Int) {
  require marks.size == flat.size() and builds_on(more, marks)
  claim count_finished(marks, pockets_of(flat, marks), size)
    <= count_finished(more, pockets_of(flat, more), size)

  prove every pocket in pockets_of(flat, marks) {
    if is_all_bone(marks, pocket) {
      any same in pockets_of(flat, more) { is_same_patch(more, same, pocket) }
    }
  } by {
    a_finished_patch_stays(flat, marks, more, pocket)
  }

  no_more_than_their_parts(
    pockets_of(flat, marks),
    pocket => is_all_bone(marks, pocket) and pocket.size == size,
    pockets_of(flat, more),
    pocket => is_all_bone(more, pocket) and pocket.size == size,
  )
}

proof fn a_new_patch_was_wanted(
  flat: Grid,
  marks: [Mark],
  more: [Mark],
  outer: List<Int>,
  patch: List<Int>,
) {
  require marks.size == flat.size() and builds_on(more, marks)
  require pockets_of(flat, marks).has(outer) and not is_all_bone(marks, outer)
  require pockets_of(flat, more).has(patch)
    and is_all_bone(more, patch)
    and is_part_of(patch, outer)
  claim count_finished(marks, pockets_of(flat, marks), patch.size)
    < count_finished(more, pockets_of(flat, more), patch.size)

  prove every pocket in pockets_of(flat, marks) {
    if is_all_bone(marks, pocket) {
      any same in pockets_of(flat, more) { is_same_patch(more, same, pocket) }
    }
  } by {
    a_finished_patch_stays(flat, marks, more, pocket)
  }

  no_more_than_their_parts(
    pockets_of(flat, marks),
    pocket => pocket == outer or (is_all_bone(marks, pocket) and pocket.size == patch.size),
    pockets_of(flat, more),
    pocket => is_all_bone(more, pocket) and pocket.size == patch.size,
  )

  at = pockets_of(flat, marks).find(outer) else return
  count_differs_at(
    pockets_of(flat, marks),
    at,
    pocket => pocket == outer or (is_all_bone(marks, pocket) and pocket.size == patch.size),
    pocket => is_all_bone(marks, pocket) and pocket.size == patch.size,
  )
}

proof fn too_large_stays(flat: Grid, reading: [Int], marks: [Mark], more: [Mark]) {
  require marks.size == flat.size() and builds_on(more, marks)
  require lists_finished_patches(flat, reading, more) and has_none_too_large(flat, reading, more)
  claim has_none_too_large(flat, reading, marks)

  prove every run: List<Int> {
    if is_growing(flat, marks, run) {
      any size in reading { is_wanted(flat, reading, marks, size) and run.size <= size }
    }
  } by {
    run_fits(flat, reading, marks, more, run)
  }
}

proof fn wanted_before(flat: Grid, reading: [Int], marks: [Mark], more: [Mark]) {
  require marks.size == flat.size() and builds_on(more, marks)
  claim every size in reading {
    if is_wanted(flat, reading, more, size) { is_wanted(flat, reading, marks, size) }
  } by {
    finished_patches_stay(flat, marks, more, size)
  }
}

proof fn run_fits(flat: Grid, reading: [Int], marks: [Mark], more: [Mark], run: List<Int>) {
  require marks.size == flat.size() and builds_on(more, marks) and is_growing(flat, marks, run)
  require lists_finished_patches(flat, reading, more) and has_none_too_large(flat, reading, more)
  claim any size in reading { is_wanted(flat, reading, marks, size) and run.size <= size }

  pocket = pockets_of(flat, marks)
      .first_where(it => is_part_of(run, it) and not is_all_bone(marks, it))
    else return
  bone_stays_in_a_pocket(flat, marks, more, pocket, run)
  inner = pockets_of(flat, more).first_where(it => is_part_of(run, it) and is_part_of(it, pocket))
    else return
  if is_all_bone(more, inner) {
    a_new_patch_was_wanted(flat, marks, more, pocket, inner)
    a_part_is_no_larger(run, inner)
    prove is_wanted(flat, reading, marks, inner.size) and reading.has(inner.size)
  } else {
    wanted_before(flat, reading, marks, more)
    prove is_growing(flat, more, run)
  }
}

proof fn cramped_stays(flat: Grid, reading: [Int], marks: [Mark], more: [Mark]) {
  require marks.size == flat.size() and builds_on(more, marks)
  require lists_finished_patches(flat, reading, more) and has_none_cramped(flat, reading, more)
  claim has_none_cramped(flat, reading, marks)

  prove every pocket in pockets_of(flat, marks) {
    if has_bone(marks, pocket) and not is_all_bone(marks, pocket) {
      any size in reading {
        is_wanted(flat, reading, marks, size) and size <= pocket.size
      }
    }
  } by {
    pocket_fits(flat, reading, marks, more, pocket)
  }
}

proof fn a_pocket_keeps_its_bone(flat: Grid, marks: [Mark], more: [Mark], pocket: List<Int>) {
  require marks.size == flat.size() and builds_on(more, marks)
  require pockets_of(flat, marks).has(pocket) and has_bone(marks, pocket)
  claim any inner in pockets_of(flat, more) { has_bone(more, inner) and is_part_of(inner, pocket) }

  cell = pocket.first_where(it => marks[it] == :bone) else return
  bone_stays_in_a_pocket(flat, marks, more, pocket, [cell])
}

proof fn pocket_fits(flat: Grid, reading: [Int], marks: [Mark], more: [Mark], pocket: List<Int>) {
  require marks.size == flat.size() and builds_on(more, marks)
  require pockets_of(flat, marks).has(pocket)
    and has_bone(marks, pocket)
    and not is_all_bone(marks, pocket)
  require lists_finished_patches(flat, reading, more) and has_none_cramped(flat, reading, more)
  claim any size in reading {
    is_wanted(flat, reading, marks, size) and size <= pocket.size
  }

  a_pocket_keeps_its_bone(flat, marks, more, pocket)
  inner = pockets_of(flat, more).first_where(it => has_bone(more, it) and is_part_of(it, pocket))
    else return
  a_part_is_no_larger(inner, pocket)
  if is_all_bone(more, inner) {
    a_new_patch_was_wanted(flat, marks, more, pocket, inner)
    prove is_wanted(flat, reading, marks, inner.size) and reading.has(inner.size)
  } else {
    wanted_before(flat, reading, marks, more)
  }
}

proof fn parted_bone_stays_parted(flat: Grid, marks: [Mark], more: [Mark]) {
  require marks.size == flat.size() and builds_on(more, marks)
  claim pockets_of(flat, marks).count(pocket => has_bone(marks, pocket))
    <= pockets_of(flat, more).count(pocket => has_bone(more, pocket))

  prove every pocket in pockets_of(flat, marks) {
    if has_bone(marks, pocket) {
      any inner in pockets_of(flat, more) { has_bone(more, inner) and is_part_of(inner, pocket) }
    }
  } by {
    a_pocket_keeps_its_bone(flat, marks, more, pocket)
  }

  no_more_than_their_parts(
    pockets_of(flat, marks),
    pocket => has_bone(marks, pocket),
    pockets_of(flat, more),
    pocket => has_bone(more, pocket),
  )
}

proof fn no_room_stays(flat: Grid, reading: [Int], marks: [Mark], more: [Mark]) {
  require marks.size == flat.size() and builds_on(more, marks) and has_room(flat, reading, more)
  claim has_room(flat, reading, marks)

  prove every size in reading {
    if not has_room_for(flat, marks, size) { not is_wanted(flat, reading, marks, size) }
  } by {
    no_patch_without_room(flat, marks, more, size)
  }
}

proof fn no_patch_without_room(flat: Grid, marks: [Mark], more: [Mark], size: Int) {
  require marks.size == flat.size()
    and builds_on(more, marks)
    and not has_room_for(flat, marks, size)
  claim not has_room_for(flat, more, size)
  claim count_finished(more, pockets_of(flat, more), size)
    <= count_finished(marks, pockets_of(flat, marks), size)

  prove every inner in pockets_of(flat, more) {
    if size <= inner.size {
      is_all_bone(more, inner)
        and any pocket in pockets_of(flat, marks) { is_same_patch(marks, pocket, inner) }
    }
  } by {
    was_already_finished(flat, marks, more, inner)
  }

  no_more_than_their_parts(
    pockets_of(flat, more),
    pocket => is_all_bone(more, pocket) and pocket.size == size,
    pockets_of(flat, marks),
    pocket => is_all_bone(marks, pocket) and pocket.size == size,
  )
}

proof fn was_already_finished(flat: Grid, marks: [Mark], more: [Mark], inner: List<Int>) {
  require marks.size == flat.size() and builds_on(more, marks)
  require pockets_of(flat, more).has(inner) and not has_room_for(flat, marks, inner.size)
  claim any pocket in pockets_of(flat, marks) { is_same_patch(marks, pocket, inner) }

  lies_in_a_piece(flat, possible_bone(marks), pockets_of(flat, marks), inner)
  pocket = pockets_of(flat, marks).first_where(it => is_part_of(inner, it)) else return
  a_part_is_no_larger(inner, pocket)
  stays_on_one_side(flat, possible_bone(more), inner, pocket, pocket.size)
  a_part_is_no_larger(pocket, inner)
}

pub proof fn all_bone_is_in_pockets(flat: Grid, marks: [Mark]) {
  require marks.size == flat.size()
  claim pockets_of(flat, marks).sum(pocket => count_bone(marks, pocket)) == count_of(marks, :bone)

  counts_by_piece(
    flat,
    possible_bone(marks),
    pockets_of(flat, marks),
    cell => marks.get(cell) == :bone,
  )
}

proof fn counts_add_up(marks: [Mark]) {
  claim count_of(marks, :open) + count_of(marks, :bone) + count_of(marks, :rock) == marks.size
}

proof fn all_are_finished(marks: [Mark], pockets: [List<Int>]) {
  require every pocket in pockets { is_all_bone(marks, pocket) }

  spec sizes = pockets.map(patch => Int(patch.size))
  claim every size: Int { count_finished(marks, pockets, size) == sizes.count_of(size) }
  claim pockets.sum(pocket => count_bone(marks, pocket)) == sizes.sum()

  if pockets.size > 0 { all_are_finished(marks, pockets[..pockets.size - 1]) }
}
