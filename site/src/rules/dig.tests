import random
import ./marks { read_marks, write_marks }

// Saved games and links name a puzzle by its number, so a change here would spoil them.
test "the first puzzle is always the same" {
  expect Puzzle(4, 1).revealed
    == read_marks("?#?#????#??????? ???????.???????? ?????????????#?? ?#??????????#???")
}

test "a dig is solved by its last bone, and not while there's any extra" {
  var dig = Dig(Puzzle(4, 1))
  for cube in 1..64 {
    if dig.puzzle.bone[cube] { dig.put_ink(cube, :bone) }
    expect not dig.is_solved()
  }

  dig.put_ink(0, :bone)
  expect dig.is_solved() and dig.count_pieces() == 1
  dig.put_ink(5, :bone)
  expect not dig.is_solved()
}

test "wrong marks of either kind are pointed out in place of a hint" {
  var dig = Dig(Puzzle(4, 1))
  dig.put_ink(2, :bone)
  expect dig.advice() is some(:hint(_))
  dig.put_ink(0, :rock)
  dig.put_ink(5, :bone)
  expect dig.advice() == :mistakes([0, 5])
}

test "restoring leaves revealed cubes alone, and ignores marks for another size of block" {
  var dig = Dig(Puzzle(4, 1))
  dig.restore(Marking { ink: read_marks("...") })
  expect dig.ink == dig.puzzle.revealed
  dig.restore(Marking { ink: read_marks(".".repeat(64)) })
  expect write_marks(dig.ink).starts_with(".#.#....#...")
}

test "advice rescues a careless player on every size of block" {
  set_time_limit(120s)
  var dig = Dig(Puzzle(each(4..=6), 2))
  var rng = random.new(1)
  var slips = 40
  while dig.advice() is some(advice) {
    for cube in advice.cubes() { dig.put_ink(cube, advice.mark()) }
    if slips > 0 { dig.put_ink(rng.below(dig.ink.size), Mark.all[rng.below(3)]) }
    slips -= 1
  }

  expect dig.is_solved() and not dig.ink.has(:open)
}
