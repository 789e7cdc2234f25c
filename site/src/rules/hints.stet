// The hint methods. They see only the scan and the marks, as the player does, and never the fossil.
import ./faults { Fault, fault_in }
import ./grid { Grid }
import ./joins { can_join_without, cut_off, needed_to_join }
import ./layouts { are_the_layouts, has_few_layouts, is_layout, layouts_of }
import ./marks { Mark, are_open, builds_on, open_cells, possible_bone }
import ./pieces { pieces_of }
import ./scan { Scan }
import ./settled {
  a_fault_forces_the_other_mark, agreeing_layouts_force_a_mark, is_consistent, is_forced,
  is_in_every_layout, is_settled, is_skeleton_settled, is_slice_settled, joins_force_marks,
  layouts_disagree, marks_in, no_mark_is_a_fault, takes_either_mark,
}

pub type Reason =
  | joins(stranded: List<Int>)  // Without the cube, this bone would be parted from the rest.
  | cut_off
  | avoids(slice: Int, fault: Fault)  // The other mark would give the slice this fault.
  | every_layout(slice: Int, layouts: Int)

pub data Hint { cubes: List<Int>, mark: Mark, reason: Reason }

// The hint is news, and however the block comes to be settled, its cubes have its mark.
pub spec fn Hint.follows_from(self, scan: Scan, marks: [Mark]) -> Bool {
  opaque

  @mark != :open and @cubes.size > 0 and are_open(marks, @cubes) and every end: List<Mark> {
    if builds_on(end, marks) and is_settled(scan, end) {
      every cube in @cubes { end[cube] == @mark }
    }
  }
}

// The same, going by one slice's marks alone.
pub spec fn Hint.follows_in_slice(self, scan: Scan, slice: Int, cells: [Mark]) -> Bool {
  @slice() == slice and are_forced(scan, slice, cells, @cubes, @mark)
}

spec fn are_forced(scan: Scan, slice: Int, cells: [Mark], cubes: [Int], mark: Mark) -> Bool {
  mark != :open
    and cubes.size > 0
    and every cube in cubes { is_cube_forced(scan, slice, cells, cube, mark) }
}

spec fn is_cube_forced(scan: Scan, slice: Int, cells: [Mark], cube: Int, mark: Mark) -> Bool {
  opaque

  0 <= slice < min(scan.readings.size, scan.block.slices.size) and any cell in 0..cells.size {
    scan.block.slices[slice].cubes.get(cell) == cube
      and cells[cell] == :open
      and is_forced(scan.block.flat, scan.readings[slice], cells, cell, mark)
  }
}

pub proof fn follows_in_the_block(hint: Hint, scan: Scan, slice: Int, marks: [Mark]) {
  require marks.size == scan.block.size() and 0 <= slice < scan.block.slices.size
  require hint.follows_in_slice(scan, slice, marks_in(scan.block.slices[slice], marks))
  claim hint.follows_from(scan, marks)

  prove every end: List<Mark> {
    if builds_on(end, marks) {
      builds_on(marks_in(scan.block.slices[slice], end), marks_in(scan.block.slices[slice], marks))
    }
  }
}

pub fn Hint.apply(self, edit marks: [Mark]) {
  claim every cube in 0..marks.size {
    marks[cube] == if @cubes.has(cube) { @mark } else { (old marks)[cube] }
  }

  for cube in @cubes { marks[cube] = @mark }
}

pub fn Hint.slice(self) -> Int? {
  match @reason {
    :avoids(slice, _) | :every_layout(slice, _) => slice
    :joins(_) | :cut_off => none
  }
}

// If the reason says how many ways are left, that's how many these marks leave.
pub spec fn Hint.has_true_count(self, scan: Scan, marks: [Mark]) -> Bool {
  :every_layout(slice, count) = @reason else return true
  0 <= slice < min(scan.readings.size, scan.block.slices.size) and any layouts: List<List<Mark>> {
    layouts.size == count
      and are_the_layouts(
        scan.block.flat,
        scan.readings[slice],
        marks_in(scan.block.slices[slice], marks),
        layouts,
      )
  }
}

// More true marks can close some of a slice's ways. They leave every other reason true.
pub fn Hint.recounted(self, scan: Scan, marks: [Mark]) -> Hint {
  claim result.cubes == @cubes and result.mark == @mark and result.slice() == @slice()
  claim result.has_true_count(scan, marks)

  :every_layout(slice, _) = @reason else return self
  layouts = layouts_of(scan.block.flat, scan.readings[slice], scan.block.slices[slice].cut(marks))
    else panic("more true marks never leave more ways to try")
  Hint { ..self, reason: :every_layout(slice, layouts.size) }
}

// Whether a cube that the reason rests on has been changed, other than as the hint says.
pub fn Hint.is_undermined(self, scan: Scan, before: [Mark], after: [Mark]) -> Bool {
  grounds = if @slice() is some(slice) {
    scan.block.slices[slice].cubes
  } else {
    List.filled_by(after.size, cube => cube)
  }

  grounds.any(
    cube => after[cube] != before[cube] and not (@cubes.has(cube) and after[cube] == @mark)
  )
}

spec fn has_a_join(solid: Grid, marks: [Mark]) -> Bool {
  any cube, mark in marks { mark == :open and not can_join_without(solid, marks, cube) }
}

// Joining the skeleton is the heart of the puzzle, so it comes first. The rest go from easy to
// hard.
pub fn next_hint(scan: Scan, marks: [Mark]) -> Hint? {
  require marks.size == scan.block.size() and scan.readings.size == scan.block.slices.size
  claim if result is some(hint) { hint.follows_from(scan, marks) }
  claim if result is some(hint) { hint.has_true_count(scan, marks) }
  claim if result is none and is_consistent(scan, marks) { is_settled(scan, marks) }
  claim (result is some(hint) and hint.reason is :joins(_)) == has_a_join(scan.block.solid, marks)

  if skeleton_hints(scan, marks).min_by(hint => difficulty(hint)) is some(hint) { return hint }

  slices = List.filled_by(scan.readings.size, slice => slice)
  slices.flat_map(slice => slice_hints(scan, slice, marks)).min_by(hint => difficulty(hint))
}

// Among hints of one kind, the one that settles the most cubes is the best to give.
fn difficulty(hint: Hint) -> (Int, Int, Int) {
  match hint.reason {
    :joins(stranded) => (0, stranded.size, 0)
    :cut_off => (1, 0, 0)
    :avoids(_, fault) => (2, Int(fault), -hint.cubes.size)
    :every_layout(_, layouts) => (3, layouts, -hint.cubes.size)
  }
}

pub fn skeleton_hints(scan: Scan, marks: [Mark]) -> List<Hint> {
  claim every hint in result { hint.follows_from(scan, marks) }
  claim every hint in result { hint.slice() is none }
  claim (any hint in result { hint.reason is :joins(_) }) == has_a_join(scan.block.solid, marks)
  claim if result.is_empty() and is_consistent(scan, marks) {
    is_skeleton_settled(scan.block.solid, marks)
  }

  solid = scan.block.solid
  proof joins_force_marks(scan, marks)
  var hints = needed_to_join(solid, marks).map(cube => Hint {
    cubes: [cube],
    mark: :bone,
    reason: :joins(stranded_without(solid, marks, cube)),
  })

  prove every hint in hints { hint.follows_from(scan, marks) }
  hints.push(Hint { cubes: cut_off(solid, marks), mark: :rock, reason: :cut_off })
  hints.filter(hint => not hint.cubes.is_empty())
}

// The marked bone in the smallest of the parts that this cube holds together.
fn stranded_without(solid: Grid, marks: [Mark], cube: Int) -> List<Int> {
  var passable = possible_bone(marks)
  passable[cube] = false
  parts = pieces_of(solid, passable).sorted_by(part => part.size)
  bones = parts.map(part => part.filter(other => marks[other] == :bone))
  bones.first_where(bone => not bone.is_empty()) else panic("a join has bone on both sides")
}

fn has_slice(scan: Scan, slice: Int, marks: [Mark]) -> Bool {
  marks.size == scan.block.size() and 0 <= slice < min(scan.readings.size, scan.block.slices.size)
}

// All that one slice gives away at a glance, or if that's nothing, by trying its layouts.
pub fn slice_hints(scan: Scan, slice: Int, marks: [Mark]) -> List<Hint> {
  require has_slice(scan, slice, marks)
  spec cells = marks_in(scan.block.slices[slice], marks)
  claim every hint in result { hint.follows_in_slice(scan, slice, cells) }
  claim every hint in result { hint.has_true_count(scan, marks) }
  claim every hint in result { hint.follows_from(scan, marks) } by {
    follows_in_the_block(hint, scan, slice, marks)
  }

  claim if result.is_empty() and is_consistent(scan, marks) {
    is_slice_settled(scan.block.flat, scan.readings[slice], cells)
  }

  hints = fault_hints(scan, slice, marks)
  if hints.is_empty() { layout_hints(scan, slice, marks) } else { hints }
}

fn fault_hints(scan: Scan, slice: Int, marks: [Mark]) -> List<Hint> {
  proved require has_slice(scan, slice, marks)
  spec cells = marks_in(scan.block.slices[slice], marks)
  claim every hint in result { hint.follows_in_slice(scan, slice, cells) }
  claim every hint in result { hint.reason is :avoids(_, _) }
  claim if result.is_empty() {
    no_mark_is_a_fault(scan.block.flat, scan.readings[slice], cells)
  }

  var scratch = scan.block.slices[slice].cut(marks)
  var settled = Map<(Mark, Fault), List<Int>>()
  open = open_cells(scratch)
  for at, cell in open {
    invariant scratch == cells
    invariant every key, cubes in settled { are_forced(scan, slice, cells, cubes, key.0) }
    invariant if settled.size == 0 {
      every i in 0..at {
        takes_either_mark(scan.block.flat, scan.readings[slice], cells, open[i])
      }
    }

    forced = try_both_marks(scan.block.flat, scan.readings[slice], edit scratch, cell) else continue
    prove is_cube_forced(scan, slice, cells, scan.block.slices[slice].cubes[cell], forced.0)
    settled.get_or_insert(forced, []).push(scan.block.slices[slice].cubes[cell])
  }

  settled.map(((mark, fault), cubes) => Hint { cubes, mark, reason: :avoids(slice, fault) })
}

// The mark that an open cell needs, and the fault that the other would give.
fn try_both_marks(flat: Grid, reading: [Int], edit marks: [Mark], cell: Int) -> (Mark, Fault)? {
  proved require 0 <= cell < marks.size and marks[cell] == :open
  claim marks == old marks
  claim if result is some((mark, _)) {
    mark != :open and is_forced(flat, reading, old marks, cell, mark)
  } else {
    takes_either_mark(flat, reading, old marks, cell)
  }

  for (tried, other) in [(Mark.bone, Mark.rock), (Mark.rock, Mark.bone)] {
    marks[cell] = tried
    found = fault_in(flat, reading, marks)
    marks[cell] = :open
    if found is some(fault) {
      proof a_fault_forces_the_other_mark(flat, reading, old marks, cell, tried, other)
      return (other, fault)
    }
  }

  none
}

fn layout_hints(scan: Scan, index: Int, marks: [Mark]) -> List<Hint> {
  proved require has_slice(scan, index, marks)
  spec before = marks_in(scan.block.slices[index], marks)
  claim every hint in result { hint.follows_in_slice(scan, index, before) }
  claim every hint in result { hint.has_true_count(scan, marks) }
  claim if result.is_empty() and has_few_layouts(scan.readings[index], before) {
    layouts_disagree(scan.block.flat, scan.readings[index], before)
  }

  slice = scan.block.slices[index]
  cells = slice.cut(marks)
  layouts = layouts_of(scan.block.flat, scan.readings[index], cells) else return []
  [Mark.bone, Mark.rock].filter_map(mark => {
    cubes = cubes_in_every_layout(scan, index, cells, layouts, mark)
    if cubes.is_empty() { return none }
    Hint { cubes, mark, reason: :every_layout(index, layouts.size) }
  })
}

fn cubes_in_every_layout(
  scan: Scan,
  slice: Int,
  cells: [Mark],
  layouts: [List<Mark>],
  mark: Mark,
) -> List<Int> {
  proved require 0 <= slice < min(scan.readings.size, scan.block.slices.size)
  proved require has_few_layouts(scan.readings[slice], cells)
  proved require every layout: List<Mark> {
    layouts.has(layout) == is_layout(scan.block.flat, scan.readings[slice], cells, layout)
  }

  claim every cube in result { is_cube_forced(scan, slice, cells, cube, mark) }
  claim if result.is_empty() {
    every cell in 0..cells.size {
      cells[cell] != :open
        or not is_in_every_layout(scan.block.flat, scan.readings[slice], cells, cell, mark)
    }
  }

  agreed = open_cells(cells).filter(cell => layouts.all(layout => layout[cell] == mark))
  prove every cell in agreed {
    is_forced(scan.block.flat, scan.readings[slice], cells, cell, mark)
  } by {
    agreeing_layouts_force_a_mark(scan.block.flat, scan.readings[slice], cells, cell, mark)
  }

  agreed.map(cell => scan.block.slices[slice].cubes[cell])
}
