import random
import ./marks { mark_of, read_marks }
import ./scan { patch_sizes }

fn fault(reading: [Int], picture: Str) -> Fault? {
  fault_in(Grid(3, 1), reading, read_marks(picture))
}

test "each fault is named" {
  expect fault([1], "#?# ??? ???") == :too_much_bone
  expect fault([3], "#?. ... ...") == :too_little_bone
  expect fault([3], "#.? .?? ???") == :unlisted_patch
  expect fault([2, 1], "#.# ... ???") == :unlisted_patch
  expect fault([2, 2], "### ??? ???") == :oversized_patch
  expect fault([3], "#?. ..? ???") == :cramped_patch
  expect fault([3], "#.# ?.? ?.?") == :too_many_patches
  expect fault([4, 1], "?.? ?.? ?.?") == :no_room
  expect fault([3, 1], "?.? ?.? ?.?") is none
  expect fault([], "??? ??? ???") is none
}

test "marks that can still be finished have no fault" (seed: u32) {
  var rng = random.new(seed)
  flat = Grid(rng.between(3, 6), 1)
  (density, known) = (rng.float(), rng.float())
  bone = List.filled_by(flat.size(), _ => rng.chance(density))
  marks = bone.map(is_bone => if rng.chance(known) { mark_of(is_bone) } else { Mark.open })
  expect fault_in(flat, patch_sizes(flat, bone), marks) is none
}

test "a fault stays as more is marked, and a full slice has one unless it matches" (seed: u32) {
  var rng = random.new(seed)
  flat = Grid(rng.between(3, 6), 1)
  var bone = List.filled_by(flat.size(), _ => rng.chance(0.4))
  reading = patch_sizes(flat, bone)
  rng.shuffle(edit bone)

  var marks = List.filled(flat.size(), Mark.open)
  var had_fault = false
  for cell in rng.sample(List.filled_by(flat.size(), cell => cell), flat.size()) {
    marks[cell] = mark_of(bone[cell])
    has_fault = fault_in(flat, reading, marks) is not none
    expect has_fault or not had_fault
    had_fault = has_fault
  }

  expect had_fault == (patch_sizes(flat, bone) != reading)
}

test "a patch is found once it's walled in, and counts for one size only" {
  expect found_patches(Grid(3, 1), [2, 1, 1], read_marks("#.# ..# ???")) == [false, true, false]
  expect found_patches(Grid(3, 1), [2, 1, 1], read_marks("#.# ..# ??.")) == [true, true, false]
}
