// The block of stone, and the slices that the scanner cuts through it.
import ./grid { Grid, Place, Side, cell_at }

// The three directions. Each slice is drawn as it looks from the face where its numbering starts.
pub table Axis | title: Str | order: Str      | viewpoint: Str {
  top          | "Top"      | "Top to bottom" | "seen from above"
  front        | "Front"    | "Front to back" | "seen from the front"
  left         | "Left"     | "Left to right" | "seen from the left"
}

// `cubes` has the cube that's in each of the slice's cells, row by row.
pub data Slice { axis: Axis, depth: Int, cubes: List<Int> }

pub fn Slice.title(self) -> Text { "{@axis.title} {@depth + 1}" }

// Picks this slice's values from those of the whole block.
pub fn Slice.cut<T: Copy>(self, values: [T]) -> List<T> { @cubes.map(cube => values[cube]) }

pub type Block {
  pub readonly side: Side,
  pub readonly solid: Grid,
  pub readonly flat: Grid,
  pub readonly slices: List<Slice>,
}
  claim every slice in @slices {
    slice.cubes.size == @flat.size() and every cube in slice.cubes { 0 <= cube < @solid.size() }
  }

pub fn Block.new(side: Side) -> Block {
  Block {
    side,
    solid: Grid(side, side),
    flat: Grid(side, 1),
    slices: Axis.all.flat_map(axis => List.filled_by(side, depth => slice_at(side, axis, depth))),
  }
}

pub fn Block.size(self) -> Size { @solid.size() }

fn slice_at(side: Side, axis: Axis, depth: Int) -> Slice {
  claim result.cubes.size == side * side
  claim if 0 <= depth < side {
    every cube in result.cubes { 0 <= cube < side * side * side }
  }

  cubes = List.filled_by(side * side, cell => {
    (row, column) = (cell / side, cell % side)
    cell_at(side, match axis {
      :top => Place { x: column, y: depth, z: side - 1 - row }
      :front => Place { x: column, y: row, z: depth }
      :left => Place { x: depth, y: row, z: side - 1 - column }
    })
  })

  Slice { axis, depth, cubes }
}
