// What follows from the rule that all the bone is one body.
import ./grid { Grid }
import ./marks { Mark, possible_bone }
import ./pieces { is_joined, out_of_reach }

// `body` could be the fossil. It hangs together, and has all the marked bone and none of the rock.
pub spec fn could_be_fossil(solid: Grid, marks: [Mark], body: [Int]) -> Bool {
  is_joined(solid, body)
    and every cube in body { 0 <= cube < marks.size and marks[cube] != :rock }
    and every cube in 0..marks.size {
      if marks[cube] == :bone { body.has(cube) }
    }
}

// Whether the marked bone would fall into parts if this open cube were rock.
pub fn is_needed_to_join(solid: Grid, marks: [Mark], cube: Int) -> Bool {
  require marks.size == solid.size() and 0 <= cube < marks.size and marks[cube] == :open
  claim every body: List<Int> {
    if result and could_be_fossil(solid, marks, body) { body.has(cube) }
  }

  start = marks.find(:bone) else return false
  var passable = possible_bone(marks)
  passable[cube] = false
  not unreached(solid, marks, passable, start, :bone).is_empty()
}

// The open cubes that rock has cut off from the marked bone.
pub fn cut_off(solid: Grid, marks: [Mark]) -> List<Int> {
  require marks.size == solid.size()
  claim every body: List<Int> {
    if could_be_fossil(solid, marks, body) {
      every cube in result { not body.has(cube) }
    }
  }

  start = marks.find(:bone) else return []
  unreached(solid, marks, possible_bone(marks), start, :open)
}

fn unreached(solid: Grid, marks: [Mark], passable: [Bool], start: Int, wanted: Mark) -> List<Int> {
  is_lost = out_of_reach(solid, passable, start)
  var cubes = List<Int>()
  for cube, mark in marks {
    invariant every lost in cubes {
      0 <= lost < marks.size and is_lost[lost] and marks[lost] == wanted
    }

    if is_lost[cube] and mark == wanted { cubes.push(cube) }
  }

  cubes
}
