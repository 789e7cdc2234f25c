import test_tabs { css, wait }
import ../tests/helpers { canvas, click_cell, open_game, painted, solve, wait_for_scan }

with test_tabs

test "each block keeps its own marks, and neither Undo nor a hint follows to another" {
  set_time_limit(120s)
  tab = open_game()
  click_cell(tab, "Front 1", (1, 1))
  tab.click("Hint")
  tab.click("Next number")
  wait_for_scan(tab)
  expect tab.address() == "/?block=pebble-2" and painted(tab, "Front 1") == "???? ???? ???? ????"
  expect tab.is_disabled("Undo") and tab.is_visible("Hint")

  tab.click("Previous number")
  wait_for_scan(tab)
  expect painted(tab, "Front 1") == "##?# ???? #??? ????" and tab.is_disabled("Previous number")
}

test "a link opens its block, and a plain or broken one opens the last that was played" {
  set_time_limit(120s)
  tab = open_game("/?block=cobble-3")
  expect tab.count(css(".slice")) == 15 and tab.is_visible("No. 3")
  tab.visit("/?block=cobble-0")
  wait_for_scan(tab)
  expect tab.count(css(".slice")) == 15 and tab.is_visible("No. 3")

  // A finger leaves the cursor on a slice that the smaller block doesn't have.
  tab.tap(canvas("Left 5"))
  tab.tap("Pebble")
  wait_for_scan(tab)
  wait(1s)
  expect tab.count(css(".slice")) == 12 and tab.is_visible("No. 1")
}

test "choosing a size opens its first block that still has its fossil" {
  set_time_limit(120s)
  tab = open_game()
  solve(tab)
  for (size, address, slices) in [
    ("Cobble", "/?block=cobble-1", 15), ("Pebble", "/?block=pebble-2", 12),
  ] {
    tab.click(size)
    wait_for_scan(tab)
    expect tab.address() == address and tab.count(css(".slice")) == slices
  }
}

test "the last number has no next one, and its Next block is the first" {
  set_time_limit(120s)
  tab = open_game("/?block=pebble-9999")
  expect tab.is_visible("No. 9999") and tab.is_disabled("Next number")
  for _ in 0..2 * 64 {
    if tab.is_visible("Next block") { break }
    tab.press("h")
  }

  wait(1s)
  tab.click("Next block")
  wait_for_scan(tab)
  expect tab.address() == "/?block=pebble-1" and tab.is_visible("No. 1")
}
