// The scanner's readings, and the two rules that a solution has to keep.
import ./block { Block, Slice }
import ./grid { Grid }
import ./pieces { is_joined, is_within, pieces_of, stays_on_one_side }

// `readings` has a list of patch sizes for each of the block's slices.
pub data Scan { block: Block, readings: List<List<Int>> }

// The sizes of the separate patches, largest first, so that their order says nothing of where
// they are.
pub fn patch_sizes(flat: Grid, bone: [Bool]) -> List<Int> {
  require bone.size == flat.size()
  claim is_permutation(result, pieces_of(flat, bone).map(patch => Int(patch.size)))
  claim every i in 1..result.size { result[i - 1] >= result[i] }
  claim never panics
  claim terminates

  pieces_of(flat, bone).map(patch => Int(patch.size)).sorted_by(size => -size)
}

pub spec fn bone_in(slice: Slice, bone: [Bool]) -> List<Bool> {
  slice.cubes.map(cube => bone.get(cube) else false)
}

pub fn readings_of(block: Block, bone: [Bool]) -> List<List<Int>> {
  claim result.size == block.slices.size
  claim every i, slice in block.slices {
    result[i] == patch_sizes(block.flat, bone_in(slice, bone))
  }

  block.slices.map(slice => patch_sizes(block.flat, slice.cut(bone)))
}

// `body` lists all the bone and nothing else, in an order in which each cube touches an earlier
// one.
pub spec fn is_whole_body(solid: Grid, bone: [Bool], body: [Int]) -> Bool {
  body.size > 0
    and is_joined(solid, body)
    and is_within(bone, body)
    and every cube in 0..bone.size {
      if bone[cube] { body.has(cube) }
    }
}

pub fn is_one_body(solid: Grid, bone: [Bool]) -> Bool {
  require bone.size == solid.size()
  claim result == any body: List<Int> { is_whole_body(solid, bone, body) }

  bodies = pieces_of(solid, bone)
  prove every body: List<Int> {
    if is_whole_body(solid, bone, body) { bodies.size == 1 }
  } by {
    stays_on_one_side(solid, bone, bodies[0], body, body.size)
    prove if bodies.size > 1 { body.has(bodies[1][0]) }
  }

  bodies.size == 1
}

pub spec fn Scan.matches_every_slice(self, bone: [Bool]) -> Bool {
  @readings.size == @block.slices.size and every i, slice in @block.slices {
    patch_sizes(@block.flat, bone_in(slice, bone)) == @readings[i]
  }
}

pub spec fn Scan.is_solution(self, bone: [Bool]) -> Bool {
  bone.size == @block.size()
    and any body: List<Int> { is_whole_body(@block.solid, bone, body) }
    and @matches_every_slice(bone)
}

pub fn Scan.is_solved_by(self, bone: [Bool]) -> Bool {
  require bone.size == @block.size()
  claim result == @is_solution(bone)

  is_one_body(@block.solid, bone) and readings_of(@block, bone) == @readings
}
