// The hint methods. They see only the scan and the marks, as the player does, and never the fossil.
import ./faults { Fault, fault_in }
import ./grid { Grid }
import ./joins { cut_off, needed_to_join }
import ./layouts { layouts_of }
import ./marks { Mark, open_cells, possible_bone }
import ./pieces { pieces_of }
import ./scan { Scan }

pub type Reason =
  | joins(stranded: List<Int>)  // Without the cube, this bone would be parted from the rest.
  | cut_off
  | avoids(slice: Int, fault: Fault)  // The other mark would give the slice this fault.
  | every_layout(slice: Int, layouts: Int)

pub data Hint { cubes: List<Int>, mark: Mark, reason: Reason }

pub fn Hint.apply(self, edit marks: [Mark]) {
  for cube in @cubes { marks[cube] = @mark }
}

pub fn Hint.slice(self) -> Int? {
  match @reason {
    :avoids(slice, _) | :every_layout(slice, _) => slice
    :joins(_) | :cut_off => none
  }
}

// Joining the skeleton is the heart of the puzzle, so it comes first. The rest go from easy to
// hard.
pub fn next_hint(scan: Scan, marks: [Mark]) -> Hint? {
  if skeleton_hints(scan.block.solid, marks).min_by(hint => difficulty(hint)) is some(hint) {
    return hint
  }

  slices = List.filled_by(scan.readings.size, slice => slice)
  slices.flat_map(slice => slice_hints(scan, slice, marks)).min_by(hint => difficulty(hint))
}

// Among hints of one kind, the one that settles the most cubes is the best to give.
fn difficulty(hint: Hint) -> (Int, Int, Int) {
  match hint.reason {
    :joins(stranded) => (0, stranded.size, 0)
    :cut_off => (1, 0, 0)
    :avoids(_, fault) => (2, Int(fault), -hint.cubes.size)
    :every_layout(_, layouts) => (3, layouts, -hint.cubes.size)
  }
}

pub fn skeleton_hints(solid: Grid, marks: [Mark]) -> List<Hint> {
  var hints = needed_to_join(solid, marks).map(cube => Hint {
    cubes: [cube],
    mark: :bone,
    reason: :joins(stranded_without(solid, marks, cube)),
  })

  hints.push(Hint { cubes: cut_off(solid, marks), mark: :rock, reason: :cut_off })
  hints.filter(hint => not hint.cubes.is_empty())
}

// The marked bone in the smallest of the parts that this cube holds together.
fn stranded_without(solid: Grid, marks: [Mark], cube: Int) -> List<Int> {
  var passable = possible_bone(marks)
  passable[cube] = false
  parts = pieces_of(solid, passable).sorted_by(part => part.size)
  bones = parts.map(part => part.filter(other => marks[other] == :bone))
  bones.first_where(bone => not bone.is_empty()) else panic("a join has bone on both sides")
}

// All that one slice gives away at a glance, or if that's nothing, by trying its layouts.
pub fn slice_hints(scan: Scan, slice: Int, marks: [Mark]) -> List<Hint> {
  hints = fault_hints(scan, slice, marks)
  if hints.is_empty() { layout_hints(scan, slice, marks) } else { hints }
}

fn fault_hints(scan: Scan, slice: Int, marks: [Mark]) -> List<Hint> {
  var trial = scan.block.slices[slice].cut(marks)
  var settled = Map<(Mark, Fault), List<Int>>()
  for cell in open_cells(trial) {
    for (tried, other) in [(Mark.bone, Mark.rock), (Mark.rock, Mark.bone)] {
      trial[cell] = tried
      fault = fault_in(scan.block.flat, scan.readings[slice], trial) else continue
      settled.get_or_insert((other, fault), []).push(scan.block.slices[slice].cubes[cell])
      break
    }

    trial[cell] = :open
  }

  settled.map(((mark, fault), cubes) => Hint { cubes, mark, reason: :avoids(slice, fault) })
}

fn layout_hints(scan: Scan, index: Int, marks: [Mark]) -> List<Hint> {
  slice = scan.block.slices[index]
  layouts = layouts_of(scan.block.flat, scan.readings[index], slice.cut(marks)) else return []
  [Mark.bone, Mark.rock].filter_map(mark => {
    cells = open_cells(slice.cut(marks)).filter(cell => layouts.all(layout => layout[cell] == mark))
    if cells.is_empty() { return none }
    Hint {
      cubes: cells.map(cell => slice.cubes[cell]),
      mark,
      reason: :every_layout(index, layouts.size),
    }
  })
}
