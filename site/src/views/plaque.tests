import test_tabs { css }
import ../tests/helpers {
  canvas, click_cell, mark_all_but_one, middle_of, open_game, painted, solve, start_over,
}

with test_tabs

test "the last bone finishes the dig, which then takes no marks until it's dug again" {
  set_time_limit(120s)
  tab = open_game()
  solve(tab)
  expect tab.is_visible("Pebble 1 solved: 26 bone cubes, no hints")
  click_cell(tab, "Front 1", (1, 1))
  tab.press("space")
  tab.press("ctrl+z")
  expect painted(tab, "Front 1") == "#### #.## #... ...." and tab.count(css(".done")) == 12

  tab.click("Dig it again")
  expect painted(tab, "Front 1") == "?#?# ???? #??? ????" and tab.is_disabled("Undo")
}

test "a touch on the last bone doesn't finish the dig if it turns into a scroll" {
  set_time_limit(120s)
  tab = open_game()
  mark_all_but_one(tab)
  (x, y) = middle_of(tab, (1, 1))
  tab.finger_down(canvas("Front 1"), x, y)
  expect tab.is_visible("Hint")
  tab.cancel_touch()
  expect painted(tab, "Front 1") == "?### #?## #??? ????"
}

test "hints alone finish the dig, and each is counted once" {
  set_time_limit(120s)
  tab = open_game()
  var hints = 0
  while tab.is_visible("Hint") and hints < 64 {
    tab.press("h")
    tab.press("h")
    hints += 1
  }

  tab.press("h")
  expect tab.is_visible("Pebble 1 solved: 26 bone cubes, {hints} hints")
}

// The other tests of the generator run as native code, and the page's runs as JavaScript.
test "hints alone dig out the same Boulder 1 that specimen.tests has" {
  set_time_limit(240s)
  tab = open_game("/?block=boulder-1")
  tab.click("Stop turning")
  for _ in 0..2 * 216 {
    if tab.is_visible("Next block") { break }
    tab.press("h")
  }

  expect List.filled_by(6, depth => painted(tab, "Front {depth + 1}")) == [
    "...... ..#... ..#.## ..###. ###... #..#..",
    "..###. ..#.#. .#.... .#.... .#.... .###..",
    ".##... ...... ##.... ...... #..... ##....",
    "#.#... ...... ...... ...... ...... .#....",
    "#.#... #..... .#.... .#.... #..#.. ##....",
    "..##.. #.##.. ##.... #..... ####.. ......",
  ]
}

test "the count of hints outlasts Start over, and Dig it again begins a new one" {
  set_time_limit(120s)
  tab = open_game()
  for _ in 0..4 { tab.press("h") }
  start_over(tab)
  solve(tab)
  expect tab.is_visible("Pebble 1 solved: 26 bone cubes, 2 hints")
  tab.click("Dig it again")
  solve(tab)
  expect tab.is_visible("Pebble 1 solved: 26 bone cubes, no hints")
}
