import random
import ./puzzle { Puzzle }

fn changed_cubes(dig: Dig) -> List<Int> {
  List
    .filled_by(dig.ink.size, cube => cube)
    .filter(cube => dig.ink[cube] != dig.puzzle.revealed[cube])
}

test "a press anywhere in any cell of any slice marks just the cube that's drawn there" {
  side = each(4..=6)
  var dig = Dig(Puzzle(side, 1))
  for cube in 0..side * side * side {
    (x, y, z) = (cube % side, cube / side % side, cube / side / side)
    from_top = (y, x, side - 1 - z)
    from_front = (side + z, x, y)
    from_left = (2 * side + x, side - 1 - z, y)
    for (slice, column, row) in [from_top, from_front, from_left] {
      for within in [0.0, 0.5, 0.99] {
        dig.clear()
        _ = Stroke.begin(
          edit dig,
          slice,
          Spot { x: F64(column) + within, y: F64(row) + within },
          :bone,
        )
        expected: List<Int> = if dig.is_revealed(cube) { [] } else { [cube] }
        expect changed_cubes(dig) == expected
      }
    }
  }
}

test "a spot just beyond any edge is in no cell" {
  side = each(4..=6)
  beyond = each(-0.01, F64(side))
  expect Spot { x: beyond, y: 1.5 }.cell(side) is none
  expect Spot { x: 1.5, y: beyond }.cell(side) is none
}

test "a flick marks every cube that it crosses, however far off the slice it ends" {
  var dig = Dig(Puzzle(6, 1))
  var stroke =
    Stroke.begin(edit dig, 9, Spot { x: 0.5, y: 1.5 }, :rock) else panic("it's in a cell")
  stroke.extend(edit dig, Spot { x: each(5.5, 20.0, 40.0, 200.0), y: 1.5 })
  expect changed_cubes(dig) == [114, 115, 116, 117, 118, 119]
}

// The shares of the way at which a line enters and leaves a row or a column.
fn crossing(from: F64, to: F64, band: Int) -> (F64, F64) {
  (a, b) = ((F64(band) - from) / (to - from), (F64(band + 1) - from) / (to - from))
  (max(min(a, b), 0.0), min(max(a, b), 1.0))
}

test "a drag at any angle marks the cubes on its line, unless it only clips a corner" {
  set_time_limit(120s)
  side = each(4..=6)
  var dig = Dig(Puzzle(side, 1))
  var rng = random.new(1)
  for _ in 0..200 {
    dig.clear()
    (slice, width) = (rng.below(3 * side), F64(side))
    from = Spot { x: rng.float() * width, y: rng.float() * width }
    to = Spot { x: (rng.float() * 3.0 - 1.0) * width, y: (rng.float() * 3.0 - 1.0) * width }
    var stroke = Stroke.begin(edit dig, slice, from, :rock) else panic("it's in a cell")
    stroke.extend(edit dig, to)

    changed = changed_cubes(dig)
    length = max((to.x - from.x).abs(), (to.y - from.y).abs())
    for cell, cube in dig.puzzle.scan.block.slices[slice].cubes {
      (across, down) = (crossing(from.x, to.x, cell % side), crossing(from.y, to.y, cell / side))
      inside = (min(across.1, down.1) - max(across.0, down.0)) * length
      if inside < 0.0 { expect not changed.has(cube) }
      if inside > 0.3 { expect changed.has(cube) or dig.is_revealed(cube) }
    }
  }
}
