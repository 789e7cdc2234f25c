// Lists the ways to finish a slice, once there are few enough for a person to try them all.
import ./faults { fault_in }
import ./grid { Grid }
import ./marks { Mark, builds_on, count_of }
import ./plausible { can_add_up, faults_stay, is_plausible }

part lemmas/layouts

const most_to_try = 36

pub spec fn is_layout(flat: Grid, reading: [Int], marks: [Mark], layout: [Mark]) -> Bool {
  builds_on(layout, marks) and not layout.has(:open) and is_plausible(flat, reading, layout)
}

// These are all the ways to finish the slice, each just once.
pub spec fn are_the_layouts(
  flat: Grid,
  reading: [Int],
  marks: [Mark],
  layouts: [List<Mark>],
) -> Bool {
  are_distinct(layouts) and every layout: List<Mark> {
    layouts.has(layout) == is_layout(flat, reading, marks, layout)
  }
}

spec fn are_distinct(layouts: [List<Mark>]) -> Bool {
  every later in 0..layouts.size {
    every earlier in 0..later { layouts[earlier] != layouts[later] }
  }
}

pub spec fn has_few_layouts(reading: [Int], marks: [Mark]) -> Bool {
  binomial(count_of(marks, :open), reading.sum() - count_of(marks, :bone)) <= most_to_try
}

spec fn binomial(among: Int, chosen: Int) -> Int {
  decreases max(among, 0)
  claim result >= 0

  if chosen <= 0 { return 1 }
  if among <= 0 { return 0 }
  binomial(among - 1, chosen - 1) + binomial(among - 1, chosen)
}

// None if the slice's missing bone could be spread over its open cells in too many ways.
pub fn layouts_of(flat: Grid, reading: [Int], marks: [Mark]) -> List<List<Mark>>? {
  require marks.size == flat.size()
  claim (result is not none) == has_few_layouts(reading, marks)
  claim if result is some(layouts) { are_the_layouts(flat, reading, marks, layouts) }

  missing = reading.sum() - count_of(marks, :bone)
  if ways_to_choose(missing, count_of(marks, :open)) > most_to_try { return none }
  finish(flat, reading, marks)
}

fn ways_to_choose(chosen: Int, among: Int) -> Int {
  proved require among >= 0
  claim result == binomial(among, chosen)

  var ways = 1
  for i in 0..chosen {
    // Each step gives a binomial, so the division is exact.
    invariant ways == binomial(among, i)

    proof choosing_one_more(among, i)
    ways = ways * (among - i) / (i + 1)
  }

  ways
}

fn finish(flat: Grid, reading: [Int], take marks: List<Mark>) -> List<List<Mark>> {
  proved require marks.size == flat.size()
  claim are_the_layouts(flat, reading, old marks, result)

  prove every layout: List<Mark> {
    if is_layout(flat, reading, marks, layout) { is_plausible(flat, reading, marks) }
  } by {
    faults_stay(flat, reading, marks, layout)
  }

  if fault_in(flat, reading, marks) is not none { return [] }
  cell = marks.find(:open) else return [marks]
  marks[cell] = :bone
  with_bone = finish(flat, reading, copy marks)
  marks[cell] = :rock
  with_bone + finish(flat, reading, marks)
}

expect ways_to_choose(2, 9) == 36 and ways_to_choose(0, 4) == 1 and ways_to_choose(5, 4) == 0
