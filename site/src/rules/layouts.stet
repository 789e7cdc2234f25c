// Lists the ways to finish a slice, once there are few enough for a person to try them all.
import ./faults { fault_in }
import ./grid { Grid }
import ./marks { Mark, count_of }

const most_to_try = 36

// None if the slice's missing bone could be spread over its open cells in too many ways.
pub fn layouts_of(flat: Grid, reading: [Int], marks: [Mark]) -> List<List<Mark>>? {
  missing = reading.sum() - count_of(marks, :bone)
  if ways_to_choose(missing, count_of(marks, :open)) > most_to_try { return none }
  finish(flat, reading, marks)
}

fn ways_to_choose(chosen: Int, among: Int) -> Int {
  var ways = 1
  for i in 0..chosen { ways = ways * (among - i) / (i + 1) }
  ways
}

fn finish(flat: Grid, reading: [Int], take marks: List<Mark>) -> List<List<Mark>> {
  if fault_in(flat, reading, marks) is not none { return [] }
  cell = marks.find(:open) else return [marks]
  marks[cell] = :bone
  with_bone = finish(flat, reading, copy marks)
  marks[cell] = :rock
  with_bone + finish(flat, reading, marks)
}

expect ways_to_choose(2, 9) == 36 and ways_to_choose(0, 4) == 1 and ways_to_choose(5, 4) == 0
