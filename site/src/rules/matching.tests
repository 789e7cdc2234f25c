import random
import ./dig { Dig }
import ./grid { Place, place_of }
import ./marks { mark_of }
import ./puzzle { Puzzle }
import ./scan { readings_of }

// A plain model of Auto rock, which scans the marked bone afresh and asks of each cube in turn.
fn filled(puzzle: Puzzle, before: [Mark], after: [Mark]) -> List<Mark> {
  block = puzzle.scan.block
  earlier = readings_of(block, before.map(mark => mark == :bone))
  later = readings_of(block, after.map(mark => mark == :bone))
  List.filled_by(after.size, cube => {
    Place { x, y, z } = place_of(block.side, cube)
    is_filled = [y, block.side + z, 2 * block.side + x].any(slice => {
      later[slice] == puzzle.scan.readings[slice] and earlier[slice] != later[slice]
    })

    if is_filled and after[cube] == :open { Mark.rock } else { after[cube] }
  })
}

test "any run of moves is filled as a plain model says, in ink or in pencil, on every size" {
  set_time_limit(120s)
  var dig = Dig(Puzzle(each(4..=6), 2))
  var rng = random.new(1)
  var ink_fills = 0, pencil_fills = 0
  for round in 0..8 {
    dig.clear()
    is_careless = round % 2 == 1
    for move in 0..dig.ink.size {
      if round >= 4 and move == 20 { dig.start_trial() }
      before = dig.marking().shown()
      expect before == dig.shown()

      // A move may mark several cubes, and most marks have to be right for slices to match.
      for _ in 0..=rng.below(4) {
        cube = rng.below(dig.ink.size)
        slip = if is_careless { Mark.all[rng.below(3)] } else { Mark.open }
        dig.put_ink_or_pencil(
          cube,
          if rng.below(10) == 0 { slip } else { mark_of(dig.puzzle.bone[cube]) },
        )
      }

      moved = copy dig
      dig.add_auto_rock(before)
      expect dig.shown() == filled(dig.puzzle, before, moved.shown())
      if not is_careless {
        for cube, mark in dig.shown() { expect mark != mark_of(not dig.puzzle.bone[cube]) }
      }

      if moved.has_trial {
        expect dig.ink == moved.ink and dig.pencil[..moved.pencil.size] == moved.pencil
      }

      if dig.ink != moved.ink { ink_fills += 1 }
      if dig.pencil != moved.pencil { pencil_fills += 1 }
    }
  }

  expect ink_fills >= 10 and pencil_fills >= 10
}
