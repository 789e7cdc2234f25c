// Why the pockets' sizes and counts of bone are enough to tell whether a slice has a fault.
part of faults

spec fn are_measures(marks: [Mark], cells: [List<Int>], pockets: [Pocket]) -> Bool {
  pockets.size == cells.size and every i in 0..cells.size {
    (every cell in cells[i] { 0 <= cell < marks.size })
      and cells[i].size > 0
      and pockets[i].size == cells[i].size
      and pockets[i].bone == cells[i].count(cell => marks[cell] == :bone)
  }
}

spec fn count_full(pockets: [Pocket], size: Int) -> Int {
  pockets.count(pocket => pocket.bone >= pocket.size and pocket.size == size)
}

// Each of these pockets has either been crossed off the reading, or put among the unfinished.
spec fn is_tally(reading: [Int], pockets: [Pocket], wanted: [Int], unfinished: [Pocket]) -> Bool {
  unfinished == pockets.filter(pocket => pocket.bone < pocket.size)
    and (every size: Int {
      wanted.count_of(size) == reading.count_of(size) - count_full(pockets, size)
    })
    and wanted.size - unfinished.count(pocket => pocket.bone > 0)
      == reading.size - pockets.count(pocket => pocket.bone > 0)
    and wanted.sum() - unfinished.sum(pocket => pocket.bone)
      == reading.sum() - pockets.sum(pocket => pocket.bone)
}

spec fn describes(pocket: Pocket, marks: [Mark], cells: [Int]) -> Bool {
  0 <= pocket.bone <= pocket.size
    and pocket.size == cells.size
    and pocket.bone == count_bone(marks, cells)
    and (pocket.bone > 0) == has_bone(marks, cells)
    and (pocket.bone == pocket.size) == is_all_bone(marks, cells)
}

proof fn measures_agree(marks: [Mark], cells: [List<Int>], pockets: [Pocket]) {
  require are_measures(marks, cells, pockets)
  claim every i in 0..cells.size { describes(pockets[i], marks, cells[i]) }
  claim every size: Int {
    count_full(pockets, size) == count_finished(marks, cells, size)
  }

  claim pockets.count(pocket => pocket.bone > 0) == cells.count(pocket => has_bone(marks, pocket))
  claim pockets.sum(pocket => pocket.bone) == cells.sum(pocket => count_bone(marks, pocket))

  prove every i in 0..cells.size { describes(pockets[i], marks, cells[i]) }

  if cells.size > 0 {
    measures_agree(marks, cells[..cells.size - 1], pockets[..cells.size - 1])
  }
}

proof fn a_run_is_counted(flat: Grid, marks: [Mark], pockets: [Pocket], run: [Int]) {
  require is_growing(flat, marks, run) and pockets.size == pockets_of(flat, marks).size
  require every i in 0..pockets.size { describes(pockets[i], marks, pockets_of(flat, marks)[i]) }
  claim 0
    < run.size
    <= pockets.filter(pocket => pocket.bone < pocket.size).sum(pocket => pocket.bone)

  at = pockets_of(flat, marks).find_where(it => is_part_of(run, it) and not is_all_bone(marks, it))
    else return
  a_part_is_no_larger(run, pockets_of(flat, marks)[at].filter(cell => marks.get(cell) == :bone))
  prove run.size <= pockets[at].bone
}

proof fn tally_decides(
  flat: Grid,
  reading: [Int],
  marks: [Mark],
  pockets: [Pocket],
  wanted: [Int],
  unfinished: [Pocket],
) {
  require marks.size == flat.size() and are_measures(marks, pockets_of(flat, marks), pockets)
  require is_tally(reading, pockets, wanted, unfinished)
  claim lists_finished_patches(flat, reading, marks)
  claim has_none_too_large(flat, reading, marks) == every run: List<Int> {
    if is_growing(flat, marks, run) {
      any size in wanted { run.size <= size }
    }
  }

  claim has_none_cramped(flat, reading, marks) == every pocket in unfinished {
    if pocket.bone > 0 {
      any size in wanted { size <= pocket.size }
    }
  }

  claim has_room(flat, reading, marks) == every size in wanted {
    any pocket in unfinished { size <= pocket.size }
  }

  claim every run: List<Int> {
    if is_growing(flat, marks, run) { 0 < run.size <= unfinished.sum(pocket => pocket.bone) }
  } by {
    a_run_is_counted(flat, marks, pockets, run)
  }

  claim unfinished.filter(pocket => pocket.bone > 0).sum(pocket => pocket.bone)
    == unfinished.sum(pocket => pocket.bone)
  claim if wanted.is_empty() and count_of(marks, :bone) <= reading.sum() {
    every pocket in unfinished { pocket.bone == 0 }
  }

  measures_agree(marks, pockets_of(flat, marks), pockets)
  all_bone_is_in_pockets(flat, marks)
  prove every size in reading { is_wanted(flat, reading, marks, size) == wanted.has(size) }
  prove every size in wanted { reading.has(size) }
  prove every i, cells in pockets_of(flat, marks) {
    is_all_bone(marks, cells) or unfinished.has(pockets[i])
  }

  prove every pocket in unfinished {
    any cells in pockets_of(flat, marks) {
      describes(pocket, marks, cells) and not is_all_bone(marks, cells)
    }
  }
}

spec fn can_grow(flat: Grid, marks: [Mark], patch: [Int]) -> Bool {
  any cell in patch {
    0 <= cell < flat.size() and any next in flat.neighbors[cell] { marks.get(next) == :open }
  }
}

proof fn a_patch_grows_until_walled_in(flat: Grid, marks: [Mark], patch: List<Int>) {
  require marks.size == flat.size() and pieces_of(flat, sure_bone(marks)).has(patch)
  claim is_growing(flat, marks, patch) == can_grow(flat, marks, patch)

  lies_in_a_piece(flat, possible_bone(marks), pockets_of(flat, marks), patch)
  prove every pocket in pockets_of(flat, marks) {
    if is_part_of(patch, pocket) and not can_grow(flat, marks, patch) { is_all_bone(marks, pocket) }
  } by {
    stays_on_one_side(flat, possible_bone(marks), patch, pocket, pocket.size)
  }
}

proof fn a_run_is_in_a_patch(flat: Grid, marks: [Mark], run: [Int]) {
  require marks.size == flat.size() and is_growing(flat, marks, run)
  claim any patch in pieces_of(flat, sure_bone(marks)) {
    is_growing(flat, marks, patch) and run.size <= patch.size
  }

  lies_in_a_piece(flat, sure_bone(marks), pieces_of(flat, sure_bone(marks)), run)
  patch = pieces_of(flat, sure_bone(marks)).first_where(it => is_part_of(run, it)) else return
  pocket = pockets_of(flat, marks)
      .first_where(it => is_part_of(run, it) and not is_all_bone(marks, it))
    else return
  a_part_is_no_larger(run, patch)
  stays_on_one_side(flat, possible_bone(marks), pocket, patch, patch.size)
}

proof fn growing_runs_are_in_growing_patches(flat: Grid, marks: [Mark]) {
  require marks.size == flat.size()
  claim every patch in pieces_of(flat, sure_bone(marks)) {
    is_growing(flat, marks, patch) == can_grow(flat, marks, patch)
  } by {
    a_patch_grows_until_walled_in(flat, marks, patch)
  }

  claim every run: List<Int> {
    if is_growing(flat, marks, run) {
      any patch in pieces_of(flat, sure_bone(marks)) {
        is_growing(flat, marks, patch) and run.size <= patch.size
      }
    }
  } by {
    a_run_is_in_a_patch(flat, marks, run)
  }
}
