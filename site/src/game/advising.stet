// The Hint button, and the advice that's on show.
part of game

pub var advice: Advice? = none
pub var hints_taken: Size = 0

// The advice on show is never out of date: following it changes each cube, and makes none wrong.
tested claim if @drag is none and @advice is some(advice) {
  @dig is some(dig) and advice.cubes().all(cube => {
    advice.mark() != dig.ink[cube] and advice.mark() != mark_of(not dig.puzzle.bone[cube])
  })
}

// A hint stays through a drag too, though the ink on show may no longer bear out its reason.
pub live is_reason_in_doubt = @drag is some(drag)
  and @dig is some(dig)
  and @advice is some(:hint(hint))
  and hint.is_undermined(dig.puzzle.scan, drag.stroke.before.ink, dig.ink)

// The first press points cubes out, and the second marks them in ink.
pub fn ask_for_help() {
  catch_up_and_end_drag()
  if @advice is some(advice) {
    change((edit it) => {
      for cube in advice.cubes() { it.put_ink(cube, advice.mark()) }
    })
  } else {
    @advice = advice_for(@dig else return)
    if @advice is not none { @hints_taken += 1 }
    save()
  }
}

// Keeps whatever is left of the advice after a change. `Advice.after` has the rule.
fn carry_advice(cause: Cause, ink_before: [Mark], changed: Dig) {
  @advice = @advice?.after(cause, changed.puzzle.scan, ink_before, changed.ink)
}
