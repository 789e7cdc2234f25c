import random
import ./puzzle { Puzzle }

test "wrong marks of either kind are pointed out in place of a hint" {
  var dig = Dig(Puzzle(4, 1))
  dig.put_ink(2, :bone)
  expect advice_for(dig) is some(:hint(_))
  dig.put_ink(0, :rock)
  dig.put_ink(5, :bone)
  expect advice_for(dig) == :mistakes([0, 5])
}

test "advice rescues a careless player on every size of block" {
  set_time_limit(120s)
  var dig = Dig(Puzzle(each(4..=6), 2))
  var rng = random.new(1)
  var slips = 40
  while advice_for(dig) is some(advice) {
    for cube in advice.cubes() { dig.put_ink(cube, advice.mark()) }
    if slips > 0 { dig.put_ink(rng.below(dig.ink.size), Mark.all[rng.below(3)]) }
    slips -= 1
  }

  expect dig.is_solved() and not dig.ink.has(:open)
}
