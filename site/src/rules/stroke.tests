import ./puzzle { Puzzle }

fn changed_cubes(dig: Dig) -> List<Int> {
  List
    .filled_by(dig.marks.size, cube => cube)
    .filter(cube => dig.marks[cube] != dig.puzzle.revealed[cube])
}

test "a press anywhere in any cell of any slice marks just the cube that's drawn there" {
  side = each(4..=6)
  var dig = Dig(Puzzle(side, 1))
  for cube in 0..side * side * side {
    (x, y, z) = (cube % side, cube / side % side, cube / side / side)
    from_top = (y, x, side - 1 - z)
    from_front = (side + z, x, y)
    from_left = (2 * side + x, side - 1 - z, y)
    for (slice, column, row) in [from_top, from_front, from_left] {
      for within in [0.0, 0.5, 0.99] {
        dig.clear()
        _ = Stroke.begin(
          edit dig,
          slice,
          Spot { x: F64(column) + within, y: F64(row) + within },
          :bone,
        )
        expected: List<Int> = if dig.is_revealed(cube) { [] } else { [cube] }
        expect changed_cubes(dig) == expected
      }
    }
  }
}

test "a spot just beyond any edge is in no cell" {
  side = each(4..=6)
  beyond = each(-0.01, F64(side))
  expect Spot { x: beyond, y: 1.5 }.cell(side) is none
  expect Spot { x: 1.5, y: beyond }.cell(side) is none
}

test "a flick marks every cube that it crosses, however far off the slice it ends" {
  var dig = Dig(Puzzle(6, 1))
  var stroke =
    Stroke.begin(edit dig, 9, Spot { x: 0.5, y: 1.5 }, :rock) else panic("it's in a cell")
  stroke.extend(edit dig, Spot { x: each(5.5, 20.0, 40.0, 200.0), y: 1.5 })
  expect changed_cubes(dig) == [114, 115, 116, 117, 118, 119]
}
