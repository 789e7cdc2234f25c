// Undo, Redo and Start over.
import test_tabs { css }
import ./helpers {
  click_cell, click_cells, drag, message, open_game, painted, point, shown_marks, spoken,
  start_over, wait_for_scan,
}

with test_tabs

test "a quick drag of rock spares the bone, and is one step to undo and redo" {
  set_time_limit(120s)
  tab = open_game()
  click_cell(tab, "Left 3", (2, 2))
  tab.click("Rock")
  drag(tab, "Left 3", (2, 1), (2, 4))
  expect painted(tab, "Left 3") == "???? .#.. ???? ????"
  tab.click("Undo")
  expect painted(tab, "Left 3") == "???? ?#?? ???? ????"
  tab.click("Redo")
  start_over(tab)
  expect painted(tab, "Left 3") == "???? ???? ???? ????"
  tab.press("ctrl+z")
  expect painted(tab, "Left 3") == "???? .#.. ???? ????"
}

test "undo in the middle of a drag takes it back and ends it" {
  set_time_limit(120s)
  tab = open_game()
  point(tab, "Left 3", (1, 1))
  tab.pointer_down()
  tab.press("ctrl+z")
  point(tab, "Left 3", (1, 4))
  tab.pointer_up()
  expect painted(tab, "Left 3") == "???? ???? ???? ????" and tab.is_disabled("Undo")
}

test "a mark that was undone stays undone after a reload" {
  set_time_limit(120s)
  tab = open_game()
  click_cell(tab, "Left 3", (1, 1))
  click_cell(tab, "Left 3", (1, 2))
  tab.click("Undo")
  tab.reload()
  wait_for_scan(tab)
  expect painted(tab, "Left 3") == "#??? ???? ???? ????"
}

test "Start over asks first, declining changes nothing, and agreeing is one step to undo" {
  set_time_limit(240s)
  tab = open_game()
  untouched = shown_marks(tab)
  for _ in 0..21 { tab.press("h") }
  before = (shown_marks(tab), message(tab), tab.stored(:local, "notebook"))
  for is_by_key in [false, true] {
    tab.click("Start over")
    expect tab.has_text(css("dialog"), "Start over?")
    expect tab.stored(:local, "notebook") == before.2
    for key in ["h", "ctrl+z"] { tab.press(key) }
    if is_by_key { tab.press("escape") } else { tab.click("Cancel") }
    expect tab.count(css("dialog")) == 0 and tab.is_enabled("Undo") and tab.is_disabled("Redo")
    expect (shown_marks(tab), message(tab), tab.stored(:local, "notebook")) == before
  }

  start_over(tab)
  expect shown_marks(tab) == untouched and tab.is_visible("Hint")
  tab.click("Undo")
  expect shown_marks(tab) == before.0
}

test "the keys undo and redo, and a new move leaves nothing to redo" {
  set_time_limit(120s)
  tab = open_game()
  click_cells(tab, "Front 1", [(1, 1), (1, 3)])
  tab.press("ctrl+z")
  expect spoken(tab, "Front 1") == "##?# ???? #??? ????"
  tab.press("ctrl+shift+z")
  expect spoken(tab, "Front 1") == "#### ???? #??? ????"
  tab.press("ctrl+z")
  expect tab.is_enabled("Redo")
  click_cell(tab, "Front 1", (2, 1))
  expect spoken(tab, "Front 1") == "##?# #??? #??? ????" and tab.is_disabled("Redo")
}
