import test_tabs { BrowserTab }
import ../tests/helpers {
  Cell, all_slices, canvas, cell_size, cells_where, click_cell, drag, framed_by_cursor, middle_of,
  open_game, painted, pencil_a_row, place_in_marks, point, shown_marks,
}

with test_tabs

test "Space marks the framed cube when the mouse has moved it to another slice" {
  set_time_limit(120s)
  tab = open_game()
  click_cell(tab, "Front 1", (1, 1))
  point(tab, "Front 2", (2, 2))
  tab.press("space")
  expect painted(tab, "Front 1") == "##?# ???? #??? ????"
    and painted(tab, "Front 2") == "???? ?#?. ???? ????"
}

// These move the frame or the focus, within Front 1 and Front 2.
type Move = arrow | focus | hover | click | tap | leave

fn make(tab: BrowserTab, move: Move) {
  match move {
    :arrow => tab.press("down")
    :focus => tab.focus(canvas("Front 2"))
    :hover => point(tab, "Front 2", (1, 2))
    :click => click_cell(tab, "Front 1", (1, 3))
    :tap => tab.tap(canvas("Front 2"))
    :leave => tab.hover("Bone")
  }
}

// The cubes of those two slices that have the cursor's frame, by their places in `shown_marks`.
fn cubes_under_cursor(tab: BrowserTab) -> List<Int> {
  [1, 2].flat_map(front => {
    framed_by_cursor(tab, "Front {front}").map(cell => place_in_marks(front, cell))
  })
}

test "however the keys and the pointers are mixed, Space changes just the framed cube" {
  set_time_limit(240s)
  tab = open_game()
  tab.focus(canvas("Front 2"))
  for first in Move.all {
    for second in Move.all {
      make(tab, first)
      make(tab, second)
      (expected, before) = (cubes_under_cursor(tab), shown_marks(tab))
      tab.press("space")
      after = shown_marks(tab)
      expect List.filled_by(64, cube => cube).filter(cube => after[cube] != before[cube])
        == expected
      expect second is :focus | :leave or expected.size == 1
    }
  }
}

// Which of three points in a cell are lighter than an open cube. That's its shape, since
// it takes no account of hue.
fn shape(tab: BrowserTab, slice: Str, cell: Cell) -> Text {
  size = cell_size(tab)
  (x, y) = middle_of(tab, cell)
  [(0.0, 0.0), (0.07, 0.07), (0.0, 0.35)]
    .map(((across, down)) => tab.color_at(canvas(slice), x + across * size, y + down * size))
    .map(color => if color.r + color.g + color.b > 175 { "x" } else { "-" })
    .join("")
}

test "pencil bone and pencil rock are drawn in lines of their own, where ink is solid" {
  set_time_limit(120s)
  tab = open_game()
  tab.resize(1920, 1200)
  pencil_a_row(tab)
  expect [(1, 1), (2, 2), (2, 1), (2, 4)].map(cell => shape(tab, "Front 1", cell))
    == ["---", "xxx", "x-x", "xx-"]
}

test "the idea is flagged in its three slices, and nothing else is" {
  set_time_limit(120s)
  tab = open_game()
  tab.press("t")
  drag(tab, "Top 4", (1, 4), (2, 4))
  on_the_flag = (0.6, 0.24)
  var flagged = List<(Text, Cell)>()
  for slice in all_slices(tab) {
    for cell in cells_where(tab, slice, on_the_flag, color => color.b > color.r + 80) {
      flagged.push((slice, cell))
    }
  }

  expect flagged == [("Top 4", (1, 4)), ("Front 4", (4, 4)), ("Left 4", (4, 1))]
}

test "the cursor shows in all of its cube's slices, even on a hinted cube" {
  set_time_limit(120s)
  tab = open_game()
  tab.click("Hint")
  point(tab, "Top 4", (2, 3))
  for (slice, cell) in [("Top 4", (2, 3)), ("Front 3", (4, 3)), ("Left 3", (4, 2))] {
    expect framed_by_cursor(tab, slice) == [cell]
  }
}
