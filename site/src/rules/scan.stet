// The scanner's readings, and the two rules that a solution has to keep.
import ./block { Block }
import ./grid { Grid }
import ./pieces { pieces_of }

// `readings` has a list of patch sizes for each of the block's slices.
pub data Scan { block: Block, readings: List<List<Int>> }

// The sizes of the separate patches, largest first, so that their order says nothing of where
// they are.
pub fn patch_sizes(flat: Grid, bone: [Bool]) -> List<Int> {
  pieces_of(flat, bone).map(patch => Int(patch.size)).sorted_by(size => -size)
}

pub fn readings_of(block: Block, bone: [Bool]) -> List<List<Int>> {
  block.slices.map(slice => patch_sizes(block.flat, slice.cut(bone)))
}

pub fn is_one_body(solid: Grid, bone: [Bool]) -> Bool { pieces_of(solid, bone).size == 1 }

pub fn Scan.is_solved_by(self, bone: [Bool]) -> Bool {
  is_one_body(@block.solid, bone) and readings_of(@block, bone) == @readings
}
