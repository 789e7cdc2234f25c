// The arithmetic of counting layouts.
part of layouts

// More marks never leave more ways to spread the missing bone.
pub proof fn few_layouts_stay_few(reading: [Int], marks: [Mark], more: [Mark]) {
  require builds_on(more, marks) and can_add_up(reading, more) and has_few_layouts(reading, marks)
  claim has_few_layouts(reading, more)

  binomials_grow(
    count_of(more, :open),
    reading.sum() - count_of(more, :bone),
    count_of(marks, :open),
    reading.sum() - count_of(marks, :bone),
  )
}

proof fn binomials_grow(among: Int, chosen: Int, among_more: Int, more_chosen: Int) {
  require 0 <= among and 0 <= chosen <= more_chosen and among - chosen <= among_more - more_chosen
  claim binomial(among, chosen) <= binomial(among_more, more_chosen)
  decreases among_more - among

  if among_more > among {
    binomials_grow(among, chosen, among_more - 1, max(more_chosen - 1, chosen))
  }
}

proof fn choosing_one_more(among: Int, chosen: Int) {
  require among >= 0 and chosen >= 0
  claim binomial(among, chosen + 1) * (chosen + 1) == binomial(among, chosen) * (among - chosen)
  decreases among

  if among == 0 { return }
  choosing_one_more(among - 1, chosen)
  if chosen > 0 { choosing_one_more(among - 1, chosen - 1) }
}
