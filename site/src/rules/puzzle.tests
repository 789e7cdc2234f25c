import ./hints { next_hint, slice_hints }
import ./marks { sure_bone, write_marks }
import ./scan { patch_sizes }

// Counts solutions by search, without the hint methods. It gives up on a branch only when a slice
// can't have the right amount of bone, or is full and has the wrong patches.
fn count_solutions(scan: Scan, edit marks: List<Mark>) -> Int {
  for index, slice in scan.block.slices {
    (cells, reading) = (slice.cut(marks), scan.readings[index])
    (bone, open) = (count_of(cells, :bone), count_of(cells, :open))
    if not bone <= reading.sum() <= bone + open { return 0 }
    if open == 0 and patch_sizes(scan.block.flat, sure_bone(cells)) != reading { return 0 }
  }

  open_by_slice = scan.block.slices.map(slice => slice.cubes.filter(cube => marks[cube] == :open))
  tightest = open_by_slice.filter(cubes => not cubes.is_empty()).min_by(cubes => cubes.size) else {
    return if scan.is_solved_by(sure_bone(marks)) { 1 } else { 0 }
  }

  var solutions = 0
  for mark in [Mark.bone, Mark.rock] {
    marks[tightest[0]] = mark
    solutions += count_solutions(scan, edit marks)
  }

  marks[tightest[0]] = :open
  solutions
}

test "a plain search finds just one solution to a small block" {
  set_time_limit(120s)
  puzzle = Puzzle(4, each(1..=12))
  var marks = copy puzzle.revealed
  expect count_solutions(puzzle.scan, edit marks) == 1
}

test "the player's hints finish the block, even if the player gets ahead of them" {
  set_time_limit(120s)
  puzzle = Puzzle(each(4..=6), each(1..=4))
  var rng = random.new(1)
  for eagerness in [0.0, 0.5] {
    var marks = copy puzzle.revealed
    while next_hint(puzzle.scan, marks) is some(hint) {
      cube = rng.below(marks.size)
      if rng.chance(eagerness) {
        marks[cube] = mark_of(puzzle.bone[cube])
      } else {
        hint.apply(edit marks)
      }
    }

    expect marks == puzzle.bone.map(is_bone => mark_of(is_bone))
  }
}

test "no revealed cube could be spared" {
  puzzle = Puzzle(4, each(1..=6))
  for cube, mark in puzzle.revealed {
    expect mark == :open or not can_finish(puzzle.scan, with_mark(puzzle.revealed, cube, :open))
  }
}

test "the slices alone get stuck, and then the hint is a join" {
  set_time_limit(120s)
  puzzle = Puzzle(each(4..=6), each(1..=3))
  slices = List.filled_by(puzzle.scan.readings.size, slice => slice)
  var marks = copy puzzle.revealed
  loop {
    hints = slices.flat_map(slice => slice_hints(puzzle.scan, slice, marks))
    if hints.is_empty() { break }
    for hint in hints { hint.apply(edit marks) }
  }

  expect next_hint(puzzle.scan, marks)?.reason is some(:joins(_))
}
