// What's known about each cube.

pub type Mark = open | bone | rock

pub fn mark_of(is_bone: Bool) -> Mark {
  if is_bone { :bone } else { :rock }
}

pub spec fn marks_of(bone: [Bool]) -> List<Mark> { bone.map(is_bone => mark_of(is_bone)) }

pub fn sure_bone(marks: [Mark]) -> List<Bool> { marks.map(mark => mark == :bone) }

pub fn possible_bone(marks: [Mark]) -> List<Bool> { marks.map(mark => mark != :rock) }

pub fn count_of(marks: [Mark], wanted: Mark) -> Int { marks.count(mark => mark == wanted) }

pub spec fn are_true(marks: [Mark], bone: [Bool]) -> Bool {
  marks.size == bone.size
    and every cube in 0..marks.size { marks[cube] == :open or (marks[cube] == :bone) == bone[cube] }
}

// `more` has every one of these marks, and may have others.
pub spec fn builds_on(more: [Mark], marks: [Mark]) -> Bool {
  more.size == marks.size
    and every cell in 0..marks.size { marks[cell] == :open or more[cell] == marks[cell] }
}

pub spec fn are_open(marks: [Mark], cells: [Int]) -> Bool {
  every cell in cells { 0 <= cell < marks.size and marks[cell] == :open }
}

pub fn open_cells(marks: [Mark]) -> List<Int> {
  claim are_open(marks, result)
  claim every cell, mark in marks {
    if mark == :open { result.has(cell) }
  }

  var cells = List<Int>()
  for cell, mark in marks {
    if mark == :open { cells.push(cell) }
  }

  cells
}

table letter_of(mark: Mark) -> Str {
  :open => "?"
  :bone => "#"
  :rock => "."
}

pub fn write_marks(marks: [Mark]) -> Text { marks.map(mark => letter_of(mark)).join("") }

// Anything but "?", "#" and "." is skipped, so that rows can be spaced apart.
pub fn read_marks(text: Str) -> List<Mark> {
  text.bytes.filter_map(letter => Mark.all.first_where(mark => letter_of(mark)[0] == letter))
}

test "marks read back as they were written" (marks: List<Mark>) {
  expect read_marks(write_marks(marks)) == marks
}
