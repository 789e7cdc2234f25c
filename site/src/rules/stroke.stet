// One press and drag across a slice.
import ./dig { Dig, Marking }
import ./marks { Mark }

// A position on a slice, in cells from its top left corner.
pub data Spot { x: F64, y: F64 }

pub fn Spot.cell(self, side: Int) -> Int? {
  (column, row) = (try @x.floor().to_int(), try @y.floor().to_int())
  if 0 <= column < side and 0 <= row < side { row * side + column } else { none }
}

// A stroke changes only the cubes that are marked like its first, so that sweeping rock over a
// slice spares the bone in it.
pub type Stroke { slice: Int, from: Mark, to: Mark, spot: Spot, pub readonly before: Marking }

// Using a tool on its own mark rubs that out.
pub fn toggled(mark: Mark, tool: Mark) -> Mark {
  if mark == tool { :open } else { tool }
}

pub fn Stroke.begin(edit dig: Dig, slice: Int, spot: Spot, tool: Mark) -> Stroke? {
  cube = try cube_at(dig, slice, spot)
  from = if dig.is_locked(cube) { Mark.open } else { dig.shown_at(cube) }
  var stroke = Stroke { slice, from, to: toggled(from, tool), spot, before: dig.marking() }
  stroke.extend(edit dig, spot)
  stroke
}

// Undoing or canceling this stroke will now take back the earlier one too.
pub fn Stroke.take_over(edit self, earlier: Stroke) { @before = earlier.before }

// A quick drag skips cells between its events, so this walks the whole line. A flick can end far
// off the slice, so a longer line takes more steps.
pub fn Stroke.extend(edit self, edit dig: Dig, spot: Spot) {
  claim identical(self, Stroke { ..old self, spot })
  claim dig.ink.size == (old dig).ink.size
  claim dig.has_trial == (old dig).has_trial
  claim if dig.has_trial { dig.ink == (old dig).ink }
  claim every cube in 0..dig.ink.size {
    if dig.shown_at(cube) != (old dig).shown_at(cube) {
      (old dig).shown_at(cube) == @from
        and dig.shown_at(cube) == @to
        and dig.puzzle.scan.block.slices.get(@slice) is some(slice)
        and slice.cubes.has(cube)
    }
  }

  cells = max((spot.x - @spot.x).abs(), (spot.y - @spot.y).abs())
  samples = (cells * 4.0).to_int_clamped(24, 4000)
  for sample in 1..=samples {
    share = F64(sample) / F64(samples)
    passed = Spot {
      x: @spot.x + (spot.x - @spot.x) * share,
      y: @spot.y + (spot.y - @spot.y) * share,
    }

    cube = cube_at(dig, @slice, passed) else continue
    if dig.shown_at(cube) == @from { dig.put_ink_or_pencil(cube, @to) }
  }

  @spot = spot
}

fn cube_at(dig: Dig, slice: Int, spot: Spot) -> Int? {
  block = dig.puzzle.scan.block
  block.slices[slice].cubes[try spot.cell(block.side)]
}
