// What follows from the rule that all the bone is one body.
import ./grid { Grid }
import ./marks { Mark, are_open, possible_bone }
import ./pieces { is_joined, out_of_reach, spreads_from }

// `body` could be the fossil. It hangs together, and has all the marked bone and none of the rock.
pub spec fn could_be_fossil(solid: Grid, marks: [Mark], body: [Int]) -> Bool {
  is_joined(solid, body)
    and every cube in body { 0 <= cube < marks.size and marks[cube] != :rock }
    and every cube in 0..marks.size {
      if marks[cube] == :bone { body.has(cube) }
    }
}

// The marked bone can be joined up without this cube.
pub spec fn can_join_without(solid: Grid, marks: [Mark], cube: Int) -> Bool {
  any body: List<Int> { could_be_fossil(solid, marks, body) and not body.has(cube) }
}

// The marked bone and this cube can all be joined up.
pub spec fn can_join_with(solid: Grid, marks: [Mark], cube: Int) -> Bool {
  any body: List<Int> { could_be_fossil(solid, marks, body) and body.has(cube) }
}

// Whether rock leaves no way to join all the marked bone.
pub fn is_cut_apart(solid: Grid, marks: [Mark]) -> Bool {
  require marks.size == solid.size()
  claim result == not any body: List<Int> { could_be_fossil(solid, marks, body) }

  falls_apart_without(solid, marks, 0, 0)
}

// The open cubes without any one of which the marked bone would fall into parts.
pub fn needed_to_join(solid: Grid, marks: [Mark]) -> List<Int> {
  require marks.size == solid.size()
  claim are_open(marks, result)
  claim every cube in 0..marks.size {
    if marks[cube] == :open { result.has(cube) == not can_join_without(solid, marks, cube) }
  }

  needed_between(solid, marks, 0, marks.size)
}

// Few cubes are needed, so this rules out whole runs of them at once.
fn needed_between(solid: Grid, marks: [Mark], from: Int, to: Int) -> List<Int> {
  proved require marks.size == solid.size() and 0 <= from <= to <= marks.size
  claim every cube in result { from <= cube < to and marks[cube] == :open }
  claim every cube in from..to {
    if marks[cube] == :open { result.has(cube) == not can_join_without(solid, marks, cube) }
  }

  if not marks[from..to].has(:open) or not falls_apart_without(solid, marks, from, to) { return [] }
  if to - from == 1 { return [from] }
  middle = (from + to) / 2
  needed_between(solid, marks, from, middle) + needed_between(solid, marks, middle, to)
}

// Whether the marked bone would be parted if the open cubes in this run were rock.
fn falls_apart_without(solid: Grid, marks: [Mark], from: Int, to: Int) -> Bool {
  proved require marks.size == solid.size() and 0 <= from <= to <= marks.size
  claim result == not any body: List<Int> {
    could_be_fossil(solid, marks, body) and every cube in from..to {
      if marks[cube] == :open { not body.has(cube) }
    }
  }

  start = marks.find(:bone) else return false
  passable = List.filled_by(marks.size, cube => if from <= cube < to {
    marks[cube] == :bone
  } else {
    marks[cube] != :rock
  })

  parted = unreached(solid, marks, passable, start, :bone)
  prove if parted.size > 0 { marks[parted[0]] == :bone }
  not parted.is_empty()
}

// The open cubes that rock has cut off from the marked bone.
pub fn cut_off(solid: Grid, marks: [Mark]) -> List<Int> {
  require marks.size == solid.size()
  claim are_open(marks, result)
  claim every cube in result { not can_join_with(solid, marks, cube) }

  // None is missed, unless rock has already parted the marked bone.
  claim if any body: List<Int> { could_be_fossil(solid, marks, body) } {
    every cube in 0..marks.size {
      if marks[cube] == :open { result.has(cube) or can_join_with(solid, marks, cube) }
    }
  }

  // Until some bone is marked, any open cube could be the whole fossil.
  prove every cube in 0..marks.size {
    if marks[cube] == :open and not marks.has(:bone) {
      could_be_fossil(solid, marks, [cube]) and can_join_with(solid, marks, cube)
    }
  }

  start = marks.find(:bone) else return []
  prove if any body: List<Int> { could_be_fossil(solid, marks, body) } {
    every cube in 0..marks.size {
      if marks[cube] == :bone { not out_of_reach(solid, possible_bone(marks), start)[cube] }
    }
  }

  unreached(solid, marks, possible_bone(marks), start, :open)
}

fn unreached(solid: Grid, marks: [Mark], passable: [Bool], start: Int, wanted: Mark) -> List<Int> {
  proved require marks.size == passable.size
  claim every cube in result { 0 <= cube < marks.size and marks[cube] == wanted }
  claim every body: List<Int> {
    if spreads_from(solid, passable, start, body) {
      every cube in result { not body.has(cube) }
    }
  }

  claim any body: List<Int> {
    spreads_from(solid, passable, start, body) and every cube in 0..marks.size {
      if marks[cube] == wanted and passable[cube] { result.has(cube) or body.has(cube) }
    }
  }

  is_lost = out_of_reach(solid, passable, start)
  var cubes = List<Int>()
  for cube, mark in marks {
    if is_lost[cube] and mark == wanted { cubes.push(cube) }
  }

  cubes
}
