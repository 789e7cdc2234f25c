import test_tabs { css, wait }
import ../helpers {
  all_slices, canvas, click_cell, framed_by_advice, framed_by_cursor, in_card, message, middle_of,
  open_game, painted, pencil_a_row, point, shown_marks, solve, spoken, start_over,
}

with test_tabs

test "a hint frames its cubes, shrinks as they're marked by hand, and can mark the rest" {
  set_time_limit(120s)
  tab = open_game()
  tab.click("Hint")
  expect message(tab)
    == "The 14 gold cubes are rock. If any of them were bone, Top 4 would have more bone than its patches add up to."
  expect tab.texts(css(".hinted h3")) == ["Top 4"]
  expect framed_by_advice(tab, "Front 3") == [(4, 1), (4, 3), (4, 4)]

  tab.click("Rock")
  click_cell(tab, "Front 3", (4, 3))
  expect message(tab).starts_with("The 13 gold cubes are rock.")
    and framed_by_advice(tab, "Front 3") == [(4, 1), (4, 4)]
  tab.click("Mark rock")
  expect painted(tab, "Top 4") == "#... .#.. .... ...."
    and framed_by_advice(tab, "Front 3").is_empty()
}

test "a hint points out the cube that joins stranded bone to the skeleton" {
  set_time_limit(120s)
  tab = open_game()
  tab.click("Fill rock in Top 4")
  tab.press("h")
  expect message(tab).starts_with("The gold cube is bone. It's needed to join the skeleton")

  // The bone at the bottom of Front 3 can only go up.
  expect framed_by_advice(tab, "Front 3") == [(3, 2)]
  (x, y) = middle_of(tab, (4, 2))
  stranded = tab.color_at(canvas("Front 3"), x - 8.0, y)
  expect stranded.g > stranded.r + 50
  tab.press("h")
  expect painted(tab, "Front 3") == "???? ???? ?#?? .#.."
}

test "wrong marks are pointed out and rubbed out, and right ones stay" {
  set_time_limit(120s)
  tab = open_game()
  click_cell(tab, "Front 1", (1, 1))
  click_cell(tab, "Front 1", (2, 2))
  tab.click("Hint")
  expect message(tab) == "The mark in the red frame is wrong."
    and framed_by_advice(tab, "Front 1") == [(2, 2)]
  tab.click("Rub out")
  expect painted(tab, "Front 1") == "##?# ???? #??? ????"
}

test "a hint goes when the marks that it rested on are changed" {
  set_time_limit(120s)
  tab = open_game()
  tab.click("Fill rock in Top 4")
  tab.click("Hint")
  if each(true, false) { tab.click("Undo") } else { start_over(tab) }
  expect tab.is_visible("Hint") and framed_by_advice(tab, "Front 3").is_empty()
}

test "a hint's reason isn't shown while a drag has changed the ink that it rests on" {
  set_time_limit(120s)
  tab = open_game()
  click_cell(tab, "Front 1", (1, 1))
  tab.click("Hint")
  hint = message(tab)

  // Front 1's (4, 1) is in the hint's slice, Top 4, and the others aren't. Pencil doesn't count.
  for (is_in_trial, cell, said) in [
    (true, (4, 1), hint),
    (false, (1, 1), hint),
    (false, (2, 1), hint),
    (false, (4, 1), "The 14 gold cubes are rock."),
  ] {
    if is_in_trial { tab.press("t") }
    (x, y) = middle_of(tab, cell)
    tab.finger_down(canvas("Front 1"), x, y)
    expect message(tab) == said
    tab.cancel_touch()
    expect message(tab) == hint
    if is_in_trial { tab.click("Drop") }
  }

  // Rubbing out the rock beside the green bone gives it another way to the rest.
  for key in ["h", "h", "r"] { tab.press(key) }
  expect message(tab).contains("every way from the green bone to the rest goes through it")
  point(tab, "Front 3", (4, 3))
  tab.pointer_down()
  expect message(tab) == "The gold cube is bone."
}

test "the cursor shows in all of its cube's slices, even on a hinted cube" {
  set_time_limit(120s)
  tab = open_game()
  tab.click("Hint")
  point(tab, "Top 4", (2, 3))
  for (slice, cell) in [("Top 4", (2, 3)), ("Front 3", (4, 3)), ("Left 3", (4, 2))] {
    expect framed_by_cursor(tab, slice) == [cell]
  }
}

test "an idea that makes a fault is ruled out, and Undo and Redo go through each step" {
  set_time_limit(120s)
  tab = open_game()
  tab.click("Try an idea")
  click_cell(tab, "Top 4", (1, 4))
  expect all_slices(tab).filter(slice => spoken(tab, slice).has('B'))
    == ["Top 4", "Front 4", "Left 4"]
  expect message(tab) == "Top 4 has more bone than its patches add up to."
  expect tab.texts(css(".faulty h3")) == ["Top 4"]
  tab.click("Rule it out")
  expect spoken(tab, "Top 4") == "#??. ?#?? ???? ????" and not tab.is_visible("In pencil")

  tab.click("Undo")
  expect spoken(tab, "Top 4") == "#??B ?#?? ???? ????" and tab.is_visible("In pencil")
  tab.click("Undo")
  expect spoken(tab, "Top 4") == "#??? ?#?? ???? ????"
    and message(tab).starts_with("A trial is on.")
  expect tab.is_disabled("Keep") and tab.is_disabled("Rule it out") and tab.is_enabled("Drop")
  tab.click("Undo")
  expect tab.is_visible("Try an idea") and tab.is_disabled("Undo")

  for (row, is_on) in [("#???", true), ("#??B", true), ("#??.", false)] {
    tab.click("Redo")
    expect spoken(tab, "Top 4").starts_with(row) and tab.is_visible("In pencil") == is_on
  }
}

test "pencil rock that cuts the skeleton apart is ruled out as bone" {
  set_time_limit(120s)
  tab = open_game()
  tab.click("Fill rock in Top 4")
  for key in ["t", "r"] { tab.press(key) }
  click_cell(tab, "Front 3", (3, 2))
  expect message(tab) == "Rock has cut the skeleton apart." and tab.count(css(".faulty")) == 0
  tab.click("Rule it out")
  expect spoken(tab, "Front 3") == "???? ???? ?#?? .#.."
    and message(tab).starts_with("7 of 26 bone")
}

test "pencil goes round ink and counts with it, and is dropped or kept" {
  set_time_limit(120s)
  tab = open_game()
  pencil_a_row(tab)
  tab.click("Undo")
  expect tab.texts(in_card("Front 1", ".tally")) == ["6/8"]
  expect message(tab).starts_with("9 of 26 bone cubes are marked, in 6 pieces.")
  click_cell(tab, "Front 1", (2, 2))
  expect spoken(tab, "Front 1") == "?#?# b.bB #??? ????"
  tab.click("Redo")

  tab.click("Drop")
  expect spoken(tab, "Front 1") == "?#?# ?.?? #??? ????"
  tab.click("Undo")
  expect spoken(tab, "Front 1") == "?#?# b.Br #??? ????"
  tab.click("Keep")
  expect spoken(tab, "Front 1") == "?#?# #.#. #??? ????" and tab.is_visible("Try an idea")
}

test "Start over drops the trial in the same step, even an empty one on an untouched block" {
  set_time_limit(120s)
  tab = open_game()
  tab.press("t")
  start_over(tab)
  pencil_a_row(tab)
  start_over(tab)
  expect spoken(tab, "Front 1") == "?#?# ???? #??? ????" and tab.is_visible("Try an idea")
  tab.click("Undo")
  expect spoken(tab, "Front 1") == "?#?# b.Br #??? ????"
}

test "a trial can be started, marked and ended by the keys, and a second T changes nothing" {
  set_time_limit(120s)
  tab = open_game()
  tab.press_in("Try an idea", "enter")
  tab.press("tab")
  expect tab.is_focused("Drop")
  tab.focus(canvas("Left 3"))
  for key in ["space", "right", "space", "t", "left", "space"] { tab.press(key) }
  expect spoken(tab, "Left 3") == "?B?? ???? ???? ????"
  for _ in 0..2 { tab.press("ctrl+z") }
  tab.press_in("Keep", "space")
  tab.press("tab")
  expect spoken(tab, "Left 3") == "#??? ???? ???? ????" and tab.is_focused("Try an idea")

  tab.press("t")
  tab.press_in(canvas("Left 3"), "space")
  expect spoken(tab, "Left 3") == "#??? ???? ???? ????"
}

test "a hint ignores wrong pencil, and its second press inks over it and leaves the trial on" {
  set_time_limit(120s)
  tab = open_game()
  tab.press("t")
  click_cell(tab, "Top 4", (1, 4))
  click_cell(tab, "Front 1", (2, 2))
  tab.click("Hint")
  expect message(tab)
    == "The 14 gold cubes are rock. If any of them were bone, Top 4 would have more bone than its patches add up to."
  tab.click("Mark rock")
  expect spoken(tab, "Top 4") == "#... .#.. .... ...."
    and spoken(tab, "Front 1") == "?#?# ?B?? #??? ...."
  tab.click("Drop")
  expect spoken(tab, "Top 4") == "#... .#.. .... ...."
    and spoken(tab, "Front 1") == "?#?# ???? #??? ...."
  solve(tab)
  expect tab.is_visible("Pebble 1 solved: 26 bone cubes, 1 hint")
}

test "a hint stays while its reasoning is tried in pencil, undone and dropped, and counts once" {
  set_time_limit(120s)
  tab = open_game()
  tab.click("Fill rock in Top 4")
  tab.click("Hint")
  hint = message(tab)
  for key in ["t", "r"] { tab.press(key) }
  click_cell(tab, "Front 3", (3, 2))
  tried = "{hint} Rock has cut the skeleton apart."
  expect message(tab) == tried
  for (button, said) in [("Undo", hint), ("Redo", tried), ("Drop", hint), ("Undo", tried)] {
    tab.click(button)
    expect message(tab) == said and framed_by_advice(tab, "Front 3") == [(3, 2)]
  }

  // This inks the gold cube as bone, which uses the hint up.
  tab.click("Rule it out")
  expect tab.is_visible("Hint")
  start_over(tab)
  tab.click("Bone")
  solve(tab)
  expect tab.is_visible("Pebble 1 solved: 26 bone cubes, 1 hint")
}

test "in a trial only wrong ink is rubbed out, and pencil is called wrong once it's kept" {
  set_time_limit(120s)
  tab = open_game()
  click_cell(tab, "Front 1", (2, 2))
  tab.press("t")
  click_cell(tab, "Front 1", (3, 2))
  tab.click("Hint")
  expect framed_by_advice(tab, "Front 1") == [(2, 2)]
  tab.click("Rub out")
  expect spoken(tab, "Front 1") == "?#?# ???? #B?? ????"
  for button in ["Hint", "Keep", "Hint"] { tab.click(button) }
  expect message(tab) == "The mark in the red frame is wrong."
    and framed_by_advice(tab, "Front 1") == [(3, 2)]
}

test "Start over asks first, declining changes nothing, and agreeing is one step to undo" {
  set_time_limit(240s)
  tab = open_game()
  untouched = shown_marks(tab)
  for _ in 0..21 { tab.press("h") }
  before = (shown_marks(tab), message(tab), tab.stored(:local, "notebook"))
  for is_by_key in [false, true] {
    tab.click("Start over")
    expect tab.has_text(css("dialog"), "Start over?")
    expect tab.stored(:local, "notebook") == before.2
    for key in ["h", "ctrl+z"] { tab.press(key) }
    if is_by_key { tab.press("escape") } else { tab.click("Cancel") }
    expect tab.count(css("dialog")) == 0 and tab.is_enabled("Undo") and tab.is_disabled("Redo")
    expect (shown_marks(tab), message(tab), tab.stored(:local, "notebook")) == before
  }

  start_over(tab)
  expect shown_marks(tab) == untouched and tab.is_visible("Hint")
  tab.click("Undo")
  expect shown_marks(tab) == before.0
}

// The narrowest and shortest windows of each layout.
const windows = [(320, 480), (384, 480), (480, 320), (552, 320), (624, 320), (704, 320), (992, 480)]

test "on any touch screen, each tool is whole and 24 pixels wide, and Start over is clear of Hint" {
  set_time_limit(480s)
  tab = open_game(has_touch_screen: true)
  if each(false, true) { tab.press("t") }

  // The button reads Hint, Mark rock, Hint and Mark bone.
  for _ in 0..4 {
    for (width, height) in windows {
      tab.resize(width, height)
      expect not tab.overflows_horizontally(css("html, .buttons, .modes, .trial, .tools button"))
      for box in tab.bounding_boxes(css(".tools button")) {
        expect box.width >= 24.0 and box.x >= 0.0 and box.x + box.width <= F64(width)
      }

      button = tab.bounding_box("Start over")
      expect button.x + button.width + 4.0 <= tab.bounding_box(css("button.help")).x
    }

    tab.press("h")
  }
}

test "on any touch screen, a second tap on Start over doesn't answer its question" {
  set_time_limit(480s)
  tab = open_game(has_touch_screen: true)
  click_cell(tab, "Front 1", (1, 1))
  if each(false, true) { tab.press("t") }
  marks = shown_marks(tab)
  for (width, height) in windows {
    tab.resize(width, height)
    button = tab.bounding_box("Start over")
    tab.tap("Start over")

    // The question slides in.
    for _ in 0..3 {
      expect not tab.bounding_boxes(css("dialog button")).any(box => box.overlaps(button))
      wait(200ms)
    }

    tab.press("escape")
    tab.double_click("Start over")
    expect tab.count(css("dialog")) == 1
    for key in ["ctrl+z", "escape"] { tab.press(key) }
    expect shown_marks(tab) == marks
  }
}
