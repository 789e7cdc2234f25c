import test_tabs { css, wait }
import ../helpers {
  canvas, click_cell, open_game, painted, point, solve, start_over, wait_for_scan,
}

with test_tabs

test "each block keeps its own marks, and neither Undo nor a hint follows to another" {
  set_time_limit(120s)
  tab = open_game()
  click_cell(tab, "Front 1", (1, 1))
  tab.click("Hint")
  tab.click("Next number")
  wait_for_scan(tab)
  expect tab.address() == "/?block=pebble-2" and painted(tab, "Front 1") == "???? ???? ???? ????"
  expect tab.is_disabled("Undo") and tab.is_visible("Hint")

  tab.click("Previous number")
  wait_for_scan(tab)
  expect painted(tab, "Front 1") == "##?# ???? #??? ????" and tab.is_disabled("Previous number")
}

test "marks and the count of hints outlast a reload" {
  set_time_limit(120s)
  tab = open_game()
  tab.click("Hint")
  tab.reload()
  wait_for_scan(tab)
  solve(tab)
  tab.reload()
  wait_for_scan(tab)
  expect tab.is_visible("Pebble 1 solved: 26 bone cubes, 1 hint")
  tab.click("Next block")
  wait_for_scan(tab)
  expect tab.is_visible("No. 2") and tab.is_visible("Hint")
}

test "a link opens its block, and a plain or broken one opens the last that was played" {
  set_time_limit(120s)
  tab = open_game("/?block=cobble-3")
  expect tab.count(css(".slice")) == 15 and tab.is_visible("No. 3")
  tab.visit("/?block=cobble-0")
  wait_for_scan(tab)
  expect tab.count(css(".slice")) == 15 and tab.is_visible("No. 3")

  // A finger leaves the cursor on a slice that the smaller block doesn't have.
  tab.tap(canvas("Left 5"))
  tab.tap("Pebble")
  wait_for_scan(tab)
  wait(1s)
  expect tab.count(css(".slice")) == 12 and tab.is_visible("No. 1")
}

test "two tabs share one block's marks, and Undo in one can't erase the other's" {
  set_time_limit(120s)
  (first, second) = (open_game(), open_game())
  click_cell(first, "Left 3", (1, 1))
  click_cell(second, "Left 3", (1, 2))
  wait(200ms)
  expect painted(first, "Left 3") == "##?? ???? ???? ????" and first.is_disabled("Undo")
}

test "a tab that slept through a save adds its next mark to what was saved" {
  set_time_limit(120s)
  tab = open_game()
  click_cell(tab, "Left 3", (1, 1))
  saved_elsewhere = tab.stored(:local, "notebook") else panic("the mark was saved")
  start_over(tab)
  tab.store(:local, "notebook", saved_elsewhere, is_heard: false)

  click_cell(tab, "Left 3", (1, 3))
  expect painted(tab, "Left 3") == "#?#? ???? ???? ????"
  tab.reload()
  wait_for_scan(tab)
  expect painted(tab, "Left 3") == "#?#? ???? ???? ????"
}

test "a drag and Undo outlast another tab's opening" {
  set_time_limit(120s)
  tab = open_game()
  click_cell(tab, "Left 3", (4, 4))
  point(tab, "Left 3", (1, 1))
  tab.pointer_down()
  _ = open_game("/?block=pebble-2")
  point(tab, "Left 3", (1, 4))
  tab.pointer_up()
  expect painted(tab, "Left 3") == "#### ???? ???? ???#" and tab.is_enabled("Undo")
}

test "the game can be played when its save is damaged and no more can be stored" {
  set_time_limit(120s)
  tab = open_game()
  tab.store(:local, "notebook", "nonsense")
  tab.reload()
  wait_for_scan(tab)
  tab.set_storage_full(true)
  click_cell(tab, "Front 1", (1, 1))
  click_cell(tab, "Front 1", (1, 3))
  expect painted(tab, "Front 1") == "#### ???? #??? ????"

  for button in ["Next number", "Previous number"] {
    tab.click(button)
    wait_for_scan(tab)
  }

  expect painted(tab, "Front 1") == "#### ???? #??? ????"
}
