fn bone_in(picture: Str) -> List<Bool> { picture.replace(" ", "").bytes.map(cell => cell == '#') }

fn scan_of(picture: Str) -> Scan {
  Scan { block: Block(3), readings: readings_of(Block(3), bone_in(picture)) }
}

// An arch stands in the front slice, with a spur behind its left foot.
const arch = "### #.# #.#  ... ... #..  ... ... ..."

test "patches are listed largest first, wherever they lie" {
  expect patch_sizes(Grid(4, 1), bone_in("#.## .#.# .#.. #...")) == [3, 2, 1, 1]
}

test "the scanner reads every slice in all three directions" {
  expect scan_of(arch).readings == [[3], [1, 1], [2, 1], [7], [1], [], [4], [1], [3]]
}

test "a solution has to match every reading" {
  expect scan_of(arch).is_solved_by(bone_in(arch))
  expect not scan_of(arch).is_solved_by(bone_in("### #.# #.#  ... ... ..#  ... ... ..."))
}

test "bone that matches every reading is no solution unless it's one body" {
  picture = each("#.. .#. ...  ... ... ...  ... ... ...", "... ... ...  ... ... ...  ... ... ...")
  expect not scan_of(picture).is_solved_by(bone_in(picture))
}
