// Hints and red frames: what they show, and how long they stay.
import test_tabs { css, wait }
import ./helpers {
  canvas, click_cell, framed_by_advice, message, middle_of, open_game, painted, point, spoken,
  start_over,
}

with test_tabs

test "a hint frames its cubes, shrinks as they're marked by hand, and can mark the rest" {
  set_time_limit(120s)
  tab = open_game()
  tab.click("Hint")
  expect message(tab)
    == "The 14 gold cubes are rock. If any of them were bone, Top 4 would have more bone than its patches add up to."
  expect tab.texts(css(".hinted h3")) == ["Top 4"]
  expect framed_by_advice(tab, "Front 3") == [(4, 1), (4, 3), (4, 4)]

  tab.click("Rock")
  click_cell(tab, "Front 3", (4, 3))
  expect message(tab).starts_with("The 13 gold cubes are rock.")
    and framed_by_advice(tab, "Front 3") == [(4, 1), (4, 4)]
  tab.click("Mark rock")
  expect painted(tab, "Top 4") == "#... .#.. .... ...."
    and framed_by_advice(tab, "Front 3").is_empty()
}

test "a hint points out the cube that joins stranded bone to the skeleton" {
  set_time_limit(120s)
  tab = open_game()
  tab.click("Fill rock in Top 4")
  tab.press("h")
  expect message(tab).starts_with("The gold cube is bone. It's needed to join the skeleton")

  // The bone at the bottom of Front 3 can only go up.
  expect framed_by_advice(tab, "Front 3") == [(3, 2)]
  (x, y) = middle_of(tab, (4, 2))
  stranded = tab.color_at(canvas("Front 3"), x - 8.0, y)
  expect stranded.g > stranded.r + 50
  tab.press("h")
  expect painted(tab, "Front 3") == "???? ???? ?#?? .#.."
}

test "wrong marks are pointed out and rubbed out, and right ones stay" {
  set_time_limit(120s)
  tab = open_game()
  click_cell(tab, "Front 1", (1, 1))
  click_cell(tab, "Front 1", (2, 2))
  tab.click("Hint")
  expect message(tab) == "The mark in the red frame is wrong."
    and framed_by_advice(tab, "Front 1") == [(2, 2)]
  tab.click("Rub out")
  expect painted(tab, "Front 1") == "##?# ???? #??? ????"
}

test "a hint goes when the marks that it rested on are changed" {
  set_time_limit(120s)
  tab = open_game()
  tab.click("Fill rock in Top 4")
  tab.click("Hint")
  if each(true, false) { tab.click("Undo") } else { start_over(tab) }
  expect tab.is_visible("Hint") and framed_by_advice(tab, "Front 3").is_empty()
}

test "a hint's reason isn't shown while a drag has changed the ink that it rests on" {
  set_time_limit(120s)
  tab = open_game()
  click_cell(tab, "Front 1", (1, 1))
  tab.click("Hint")
  hint = message(tab)

  // Front 1's (4, 1) is in the hint's slice, Top 4, and the others aren't. Pencil doesn't count.
  for (is_in_trial, cell, said) in [
    (true, (4, 1), hint),
    (false, (1, 1), hint),
    (false, (2, 1), hint),
    (false, (4, 1), "The 14 gold cubes are rock."),
  ] {
    if is_in_trial { tab.press("t") }
    (x, y) = middle_of(tab, cell)
    tab.finger_down(canvas("Front 1"), x, y)
    expect message(tab) == said
    tab.cancel_touch()
    expect message(tab) == hint
    if is_in_trial { tab.click("Drop") }
  }

  // Rubbing out the rock beside the green bone gives it another way to the rest.
  for key in ["h", "h", "r"] { tab.press(key) }
  expect message(tab).contains("every way from the green bone to the rest goes through it")
  point(tab, "Front 3", (4, 3))
  tab.pointer_down()
  expect message(tab) == "The gold cube is bone."
}

test "a hint goes when Redo or another tab changes the ink, even as the hint says" {
  set_time_limit(120s)
  tab = open_game()
  tab.press("r")
  click_cell(tab, "Top 4", (1, 2))
  for button in ["Undo", "Hint"] { tab.click(button) }
  expect framed_by_advice(tab, "Top 4").has((1, 2))
  if each(true, false) {
    tab.click("Redo")
  } else {
    other = open_game()
    other.press("r")
    click_cell(other, "Top 4", (1, 2))
    wait(200ms)
  }

  expect spoken(tab, "Top 4") == "#.?? ?#?? ???? ????" and tab.is_visible("Hint")
}
