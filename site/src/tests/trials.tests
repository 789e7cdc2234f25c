// Trying an idea in pencil. Auto rock's pencil is in auto_rock.tests.
import test_tabs { css }
import ./helpers {
  all_slices, canvas, click_cell, drag, framed_by_advice, in_card, mark_all_but_one, message,
  middle_of, open_game, pencil_a_row, point, solve, spoken, start_over, wait_for_scan,
}

with test_tabs

test "an idea that makes a fault is ruled out, and Undo and Redo go through each step" {
  set_time_limit(120s)
  tab = open_game()
  tab.click("Try an idea")
  click_cell(tab, "Top 4", (1, 4))
  expect all_slices(tab).filter(slice => spoken(tab, slice).has('B'))
    == ["Top 4", "Front 4", "Left 4"]
  expect message(tab) == "Top 4 has more bone than its patches add up to."
  expect tab.texts(css(".faulty h3")) == ["Top 4"]
  tab.click("Rule it out")
  expect spoken(tab, "Top 4") == "#??. ?#?? ???? ????" and not tab.is_visible("In pencil")

  tab.click("Undo")
  expect spoken(tab, "Top 4") == "#??B ?#?? ???? ????" and tab.is_visible("In pencil")
  tab.click("Undo")
  expect spoken(tab, "Top 4") == "#??? ?#?? ???? ????"
    and message(tab).starts_with("A trial is on.")
  expect tab.is_disabled("Keep") and tab.is_disabled("Rule it out") and tab.is_enabled("Drop")
  tab.click("Undo")
  expect tab.is_visible("Try an idea") and tab.is_disabled("Undo")

  for (row, is_on) in [("#???", true), ("#??B", true), ("#??.", false)] {
    tab.click("Redo")
    expect spoken(tab, "Top 4").starts_with(row) and tab.is_visible("In pencil") == is_on
  }
}

test "pencil rock that cuts the skeleton apart is ruled out as bone" {
  set_time_limit(120s)
  tab = open_game()
  tab.click("Fill rock in Top 4")
  for key in ["t", "r"] { tab.press(key) }
  click_cell(tab, "Front 3", (3, 2))
  expect message(tab) == "Rock has cut the skeleton apart." and tab.count(css(".faulty")) == 0
  tab.click("Rule it out")
  expect spoken(tab, "Front 3") == "???? ???? ?#?? .#.."
    and message(tab).starts_with("7 of 26 bone")
}

test "pencil goes round ink and counts with it, and is dropped or kept" {
  set_time_limit(120s)
  tab = open_game()
  pencil_a_row(tab)
  tab.click("Undo")
  expect tab.texts(in_card("Front 1", ".tally")) == ["6/8"]
  expect message(tab).starts_with("9 of 26 bone cubes are marked, in 6 pieces.")
  click_cell(tab, "Front 1", (2, 2))
  expect spoken(tab, "Front 1") == "?#?# b.bB #??? ????"
  tab.click("Redo")

  tab.click("Drop")
  expect spoken(tab, "Front 1") == "?#?# ?.?? #??? ????"
  tab.click("Undo")
  expect spoken(tab, "Front 1") == "?#?# b.Br #??? ????"
  tab.click("Keep")
  expect spoken(tab, "Front 1") == "?#?# #.#. #??? ????" and tab.is_visible("Try an idea")
}

test "Start over drops the trial in the same step, even an empty one on an untouched block" {
  set_time_limit(120s)
  tab = open_game()
  tab.press("t")
  start_over(tab)
  pencil_a_row(tab)
  start_over(tab)
  expect spoken(tab, "Front 1") == "?#?# ???? #??? ????" and tab.is_visible("Try an idea")
  tab.click("Undo")
  expect spoken(tab, "Front 1") == "?#?# b.Br #??? ????"
}

test "a trial can be started, marked and ended by the keys, and a second T changes nothing" {
  set_time_limit(120s)
  tab = open_game()
  tab.press_in("Try an idea", "enter")
  tab.press("tab")
  expect tab.is_focused("Drop")
  tab.focus(canvas("Left 3"))
  for key in ["space", "right", "space", "t", "left", "space"] { tab.press(key) }
  expect spoken(tab, "Left 3") == "?B?? ???? ???? ????"
  for _ in 0..2 { tab.press("ctrl+z") }
  tab.press_in("Keep", "space")
  tab.press("tab")
  expect spoken(tab, "Left 3") == "#??? ???? ???? ????" and tab.is_focused("Try an idea")

  tab.press("t")
  tab.press_in(canvas("Left 3"), "space")
  expect spoken(tab, "Left 3") == "#??? ???? ???? ????"
}

test "a hint ignores wrong pencil, and its second press inks over it and leaves the trial on" {
  set_time_limit(120s)
  tab = open_game()
  tab.press("t")
  click_cell(tab, "Top 4", (1, 4))
  click_cell(tab, "Front 1", (2, 2))
  tab.click("Hint")
  expect message(tab)
    == "The 14 gold cubes are rock. If any of them were bone, Top 4 would have more bone than its patches add up to."
  tab.click("Mark rock")
  expect spoken(tab, "Top 4") == "#... .#.. .... ...."
    and spoken(tab, "Front 1") == "?#?# ?B?? #??? ...."
  tab.click("Drop")
  expect spoken(tab, "Top 4") == "#... .#.. .... ...."
    and spoken(tab, "Front 1") == "?#?# ???? #??? ...."
  solve(tab)
  expect tab.is_visible("Pebble 1 solved: 26 bone cubes, 1 hint")
}

test "a hint stays while its reasoning is tried in pencil, undone and dropped, and counts once" {
  set_time_limit(120s)
  tab = open_game()
  tab.click("Fill rock in Top 4")
  tab.click("Hint")
  hint = message(tab)
  for key in ["t", "r"] { tab.press(key) }
  click_cell(tab, "Front 3", (3, 2))
  tried = "{hint} Rock has cut the skeleton apart."
  expect message(tab) == tried
  for (button, said) in [("Undo", hint), ("Redo", tried), ("Drop", hint), ("Undo", tried)] {
    tab.click(button)
    expect message(tab) == said and framed_by_advice(tab, "Front 3") == [(3, 2)]
  }

  // This inks the gold cube as bone, which uses the hint up.
  tab.click("Rule it out")
  expect tab.is_visible("Hint")
  start_over(tab)
  tab.click("Bone")
  solve(tab)
  expect tab.is_visible("Pebble 1 solved: 26 bone cubes, 1 hint")
}

test "in a trial only wrong ink is rubbed out, and pencil is called wrong once it's kept" {
  set_time_limit(120s)
  tab = open_game()
  click_cell(tab, "Front 1", (2, 2))
  tab.press("t")
  click_cell(tab, "Front 1", (3, 2))
  tab.click("Hint")
  expect framed_by_advice(tab, "Front 1") == [(2, 2)]
  tab.click("Rub out")
  expect spoken(tab, "Front 1") == "?#?# ???? #B?? ????"
  for button in ["Hint", "Keep", "Hint"] { tab.click(button) }
  expect message(tab) == "The mark in the red frame is wrong."
    and framed_by_advice(tab, "Front 1") == [(3, 2)]
}

test "Fill rock pencils in reading order, and its pencil earns the tick and dims the sizes" {
  set_time_limit(120s)
  tab = open_game()
  tab.press("t")
  tab.click("Fill rock in Top 4")
  expect spoken(tab, "Top 4") == "#Rrr r#rr rrrr rrrr"
  expect tab.texts(css("li.found")) == ["1", "1"] and tab.count(css(".done")) == 1
  tab.click("Rock")
  drag(tab, "Top 4", (1, 2), (1, 4))
  tab.click("Fill rock in Top 4")
  expect spoken(tab, "Top 4") == "#rrr R#rr rrrr rrrr"
}

test "a pencil drag that starts on ink marks the open cubes, and a canceled touch keeps the order" {
  set_time_limit(120s)
  tab = open_game()
  pencil_a_row(tab)
  drag(tab, "Front 1", (2, 2), (4, 2))
  (x, y) = middle_of(tab, (2, 3))
  tab.finger_down(canvas("Front 1"), x, y)
  expect spoken(tab, "Front 1") == "?#?# B.rr #r?? ?r??"
  tab.cancel_touch()
  expect spoken(tab, "Front 1") == "?#?# b.Br #r?? ?r??"
}

test "the whole skeleton in pencil finishes nothing until it's kept" {
  set_time_limit(120s)
  tab = open_game()
  tab.press("t")
  mark_all_but_one(tab)
  expect message(tab).starts_with("25 of 26 bone cubes")
  click_cell(tab, "Front 1", (1, 1))
  expect message(tab) == "That fits. Keep it to finish the block."
  tab.reload()
  wait_for_scan(tab)
  expect message(tab) == "That fits. Keep it to finish the block."
  tab.click("Cabinet")
  expect tab.has_text(css("dialog"), "The shelves are bare.") and tab.count(css(".finished")) == 0
  tab.click("Close")
  tab.click("Keep")
  expect tab.is_visible("Pebble 1 solved: 26 bone cubes, no hints")
  expect tab.count(css(".model.finished")) == 1
}

test "a hint that finishes the block drops the trial" {
  set_time_limit(120s)
  tab = open_game()
  click_cell(tab, "Front 1", (2, 2))
  mark_all_but_one(tab)
  click_cell(tab, "Front 1", (1, 1))
  tab.press("t")
  click_cell(tab, "Front 1", (3, 2))
  for _ in 0..2 { tab.press("h") }
  expect tab.is_visible("Pebble 1 solved: 26 bone cubes, 1 hint")
  tab.press("t")
  expect spoken(tab, "Front 1") == "#### #.## #... ...." and tab.count(css(".in-trial")) == 0
}

test "starting a trial ends a drag in ink, and each is a step of its own" {
  set_time_limit(120s)
  tab = open_game()
  point(tab, "Front 1", (2, 1))
  tab.pointer_down()
  point(tab, "Front 1", (2, 2))
  tab.press("t")
  point(tab, "Front 1", (2, 4))
  tab.pointer_up()
  expect spoken(tab, "Front 1") == "?#?# ##?? #??? ????" and tab.is_visible("In pencil")
  tab.click("Undo")
  expect spoken(tab, "Front 1") == "?#?# ##?? #??? ????" and tab.is_visible("Try an idea")
  tab.click("Undo")
  expect spoken(tab, "Front 1") == "?#?# ???? #??? ????" and tab.is_disabled("Undo")
}
