// Marking cubes by the mouse, a finger, the keys and Fill rock, and what the slices then say.
import test_tabs { css }
import ./helpers {
  canvas, click_cell, drag, message, middle_of, open_game, painted, place_in_marks, point,
  shown_marks,
}

with test_tabs

test "a mark shows in all three of its cube's slices, and a second click rubs it out" {
  set_time_limit(120s)
  tab = open_game()
  click_cell(tab, "Top 2", (2, 4))
  expect painted(tab, "Top 2") == "???? ???# ???. ????"
  expect painted(tab, "Front 3") == "???? ???# ???? ?#??"
  expect painted(tab, "Left 4") == "???# ?#.? ???? ????"
  expect message(tab).starts_with("7 of 26 bone cubes are marked, in 7 pieces.")
  click_cell(tab, "Front 3", (2, 4))
  expect painted(tab, "Top 2") == "???? ???? ???. ????"
}

test "the right button uses the other tool" {
  set_time_limit(120s)
  tab = open_game()
  point(tab, "Left 3", (1, 1))
  tab.right_click(canvas("Left 3"))
  tab.click("Rock")
  point(tab, "Left 3", (1, 2))
  tab.right_click(canvas("Left 3"))
  expect painted(tab, "Left 3") == ".#?? ???? ???? ????"
}

test "a revealed cube can't be changed, and trying leaves nothing to undo" {
  set_time_limit(120s)
  tab = open_game()
  click_cell(tab, "Top 1", (1, 2))
  expect painted(tab, "Top 1") == "?#?? ???? ???? ?#?#" and tab.is_disabled("Undo")
}

test "a touch that's interrupted leaves no mark, and two fingers don't draw a line between them" {
  set_time_limit(120s)
  tab = open_game()
  (left, top) = middle_of(tab, (1, 1))
  (right, _) = middle_of(tab, (1, 4))
  tab.finger_down(canvas("Left 3"), left, top)
  tab.cancel_touch()
  expect painted(tab, "Left 3") == "???? ???? ???? ????"

  tab.finger_down(canvas("Left 3"), left, top)
  tab.finger_down(canvas("Left 3"), right, top, finger: 2)
  tab.finger_move(canvas("Left 3"), left + 2.0, top)
  tab.finger_up()
  tab.finger_up(finger: 2)
  expect painted(tab, "Left 3") == "#??# ???? ???? ????"
}

test "pinching to zoom in on a slice leaves no mark" {
  set_time_limit(120s)
  tab = open_game()
  (left, top) = middle_of(tab, (2, 2))
  (right, bottom) = middle_of(tab, (3, 3))
  tab.finger_down(canvas("Left 3"), left, top)
  tab.finger_down(canvas("Left 3"), right, bottom, finger: 2)
  tab.finger_move(canvas("Left 3"), right + 60.0, bottom + 60.0, finger: 2)
  tab.finger_up(finger: 2)
  tab.finger_up()
  expect painted(tab, "Left 3") == "???? ???? ???? ????"
}

test "any number of fingers leave their marks if all are lifted, and none if any is interrupted" {
  set_time_limit(240s)
  tab = open_game()
  untouched = shown_marks(tab)

  // These cubes are open. Each is given by the number of its Front slice, and its cell there.
  cubes = [(1, (1, 1)), (1, (4, 4)), (2, (2, 2))]
  for fingers in 1..=cubes.size {
    for lifted in 0..(1 << fingers) {
      var expected = copy untouched
      for i, (front, cell) in cubes[..fingers] {
        (x, y) = middle_of(tab, cell)
        tab.finger_down(canvas("Front {front}"), x, y, finger: i + 1)
        cube = place_in_marks(front, cell)
        expected = "{expected[..cube]}#{expected[cube + 1..]}"
      }

      for i in 0..fingers {
        if (lifted >> i) & 1 == 1 { tab.finger_up(finger: i + 1) }
      }

      if lifted == (1 << fingers) - 1 {
        expect shown_marks(tab) == expected and tab.is_enabled("Undo")
        tab.press("ctrl+z")
      } else {
        tab.cancel_touch()
      }

      expect shown_marks(tab) == untouched and tab.is_disabled("Undo")
    }
  }
}

test "the keys move within a slice and mark it" {
  set_time_limit(120s)
  tab = open_game()
  tab.focus(canvas("Left 3"))
  for key in ["left", "space", "down", "right", "r", "space"] { tab.press(key) }
  expect painted(tab, "Left 3") == "#??? ?.?? ???? ????"
}

test "a slice that has all its bone can be filled with rock, which ticks off its patches" {
  set_time_limit(120s)
  tab = open_game()
  expect tab.texts(css("li.found")).is_empty()
  tab.click("Fill rock in Top 4")
  expect painted(tab, "Top 4") == "#... .#.. .... ...."
  expect tab.texts(css("li.found")) == ["1", "1"] and tab.count(css(".done")) == 1
}

test "a slice that contradicts its reading says how" {
  set_time_limit(120s)
  tab = open_game()
  click_cell(tab, "Top 4", (4, 4))
  expect message(tab) == "Top 4 has more bone than its patches add up to."
  expect tab.texts(css(".faulty h3")) == ["Top 4"]
}

test "rock that cuts the skeleton apart is reported, unless a slice has a fault" {
  set_time_limit(120s)
  tab = open_game()
  tab.click("Fill rock in Top 4")
  tab.click("Rock")
  click_cell(tab, "Front 3", (3, 2))
  expect message(tab) == "Rock has cut the skeleton apart." and tab.count(css(".faulty")) == 0
  tab.click("Hint")
  expect message(tab) == "The mark in the red frame is wrong. Rock has cut the skeleton apart."

  tab.click("Bone")
  drag(tab, "Front 2", (1, 1), (1, 4))
  expect message(tab) == "Front 2 has more bone than its patches add up to."
  tab.click("Hint")
  expect message(tab) == "The 4 marks in red frames are wrong."
}

test "random use doesn't break the page" {
  set_time_limit(240s)
  open_game().run_random_steps(40)
}

test "a drag off the edge of a slice doesn't wrap to the next row" {
  set_time_limit(120s)
  tab = open_game()
  point(tab, "Left 3", (1, 3))
  tab.pointer_down()
  (x, y) = middle_of(tab, (1, 4))
  tab.point_at(canvas("Left 3"), x + 90.0, y)
  tab.pointer_up()
  expect painted(tab, "Left 3") == "??## ???? ???? ????"
    and painted(tab, "Left 4") == "???# ??.? ???? ????"
}

test "on a Cobble, a click, a drag and the keys each mark the cubes that they point at" {
  set_time_limit(120s)
  tab = open_game("/?block=cobble-1")

  // This is the cube where Top 4, Front 3 and Left 2 cross.
  click_cell(tab, "Front 3", (4, 2))
  expect painted(tab, "Top 4") == "????? ????? ?#??? .#??? ?????"
  expect painted(tab, "Front 3") == "???#? ?.?.# ????? ?#??? ?????"
  expect painted(tab, "Left 2") == "?.??? ??.?? ????. ??##? ?#???"

  drag(tab, "Front 5", (4, 5), (4, 2))
  for key in ["r", "down", "down", "right", "right", "right", "right", "space"] { tab.press(key) }
  expect painted(tab, "Front 5") == "????? ????? ????? ?#### #???."
}

test "on a Boulder, a click, a drag and the keys each mark the cubes that they point at" {
  set_time_limit(120s)
  tab = open_game("/?block=boulder-1")

  // This is the cube where Top 5, Front 3 and Left 6 cross.
  click_cell(tab, "Top 5", (4, 6))
  expect painted(tab, "Top 5") == "?????? ?????? ?????? ?????# ?????? ??????"
  expect painted(tab, "Front 3") == "?????? ?????? ?????? .????? ?????# ??????"
  expect painted(tab, "Left 6") == "?????? ?????? ?????# ?????? ???#?? ??????"

  drag(tab, "Front 4", (1, 5), (6, 5))
  for key in ["r", "down", "right", "right", "space", "up", "left", "left", "space"] {
    tab.press(key)
  }

  expect painted(tab, "Front 4") == "????#? ????#? ????#? ????#? ???.#? ?#??#."
}

test "a drag keeps its mark when the tool is changed, and the next click has the new one" {
  set_time_limit(120s)
  tab = open_game()
  point(tab, "Left 3", (1, 1))
  tab.pointer_down()
  tab.press("r")
  point(tab, "Left 3", (1, 4))
  tab.pointer_up()
  expect painted(tab, "Left 3") == "#### ???? ???? ????"
  click_cell(tab, "Left 3", (2, 1))
  expect painted(tab, "Left 3") == "#### .??? ???? ????"
}
