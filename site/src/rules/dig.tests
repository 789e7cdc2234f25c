import ./marks { read_marks, write_marks }

// Saved games and links name a puzzle by its number, so a change here would spoil them.
test "the first puzzle is always the same" {
  expect Puzzle(4, 1).revealed
    == read_marks("?#?#????#??????? ???????.???????? ?????????????#?? ?#??????????#???")
}

test "a dig is solved by its last bone, and not while there's any extra" {
  var dig = Dig(Puzzle(4, 1))
  for cube in 1..64 {
    if dig.puzzle.bone[cube] { dig.put_ink(cube, :bone) }
    expect not dig.is_solved()
  }

  dig.put_ink(0, :bone)
  expect dig.is_solved() and dig.count_pieces() == 1
  dig.put_ink(5, :bone)
  expect not dig.is_solved()
}

test "restoring leaves revealed cubes alone, and ignores marks for another size of block" {
  var dig = Dig(Puzzle(4, 1))
  dig.restore(Marking { ink: read_marks("...") })
  expect dig.ink == dig.puzzle.revealed
  dig.restore(Marking { ink: read_marks(".".repeat(64)) })
  expect write_marks(dig.ink).starts_with(".#.#....#...")
}
