import ./rules/puzzle { Puzzle }

fn said(hint: Hint) -> Text {
  dig = Dig(Puzzle(4, 1))
  "{status(dig, :hint(hint))} {reason(dig, hint)}"
}

test "a hint for bone says what rock would do" {
  expect said(Hint { cubes: [0], mark: :bone, reason: :avoids(4, :too_little_bone) })
    == "The gold cube is bone. If it were rock, Front 1 would have too few cubes left for its patches."
}

test "a hint from layouts counts them and names their slice" {
  expect said(Hint { cubes: [0, 4], mark: :bone, reason: :every_layout(8, 3) })
    == "The 2 gold cubes are bone. That's so in each of the 3 ways left to fit the patches into Left 1."
  expect said(Hint { cubes: [5], mark: :rock, reason: :every_layout(9, 1) })
    == "The gold cube is rock. There's only one way left to fit the patches into Left 2."
}

test "a cube that's cut off, and several mistakes, are each explained" {
  expect said(Hint { cubes: [5], mark: :rock, reason: :cut_off })
    == "The gold cube is rock. Rock is in the way, so the skeleton can't reach it."
  expect status(Dig(Puzzle(4, 1)), :mistakes([0, 5])) == "The 2 marks in red frames are wrong."
}
