import test_tabs { BrowserTab }
import ../helpers {
  canvas, cells_where, click_cell, drag, framed_by_cursor, middle_of, open_game, painted,
  pencil_a_row, point, shown_marks,
}

with test_tabs

test "Space marks the framed cube when the mouse has moved it to another slice" {
  set_time_limit(120s)
  tab = open_game()
  click_cell(tab, 4, 0)
  point(tab, 5, 5)
  tab.press("space")
  expect painted(tab, 4) == "##?# ???? #??? ????" and painted(tab, 5) == "???? ?#?. ???? ????"
}

// These move the frame or the focus, within Front 1 and Front 2.
type Move = arrow | focus | hover | click | tap | leave

fn make(tab: BrowserTab, move: Move) {
  match move {
    :arrow => tab.press("down")
    :focus => tab.focus(canvas(5))
    :hover => point(tab, 5, 1)
    :click => click_cell(tab, 4, 2)
    :tap => tab.tap(canvas(5))
    :leave => tab.hover("Bone")
  }
}

// The cubes of those two slices that have the cursor's frame, by their places in `shown_marks`.
fn cubes_under_cursor(tab: BrowserTab) -> List<Int> {
  framed_by_cursor(tab, 4) + framed_by_cursor(tab, 5).map(cell => 16 + cell)
}

test "however the keys and the pointers are mixed, Space changes just the framed cube" {
  set_time_limit(240s)
  tab = open_game()
  tab.focus(canvas(5))
  for first in Move.all {
    for second in Move.all {
      make(tab, first)
      make(tab, second)
      (expected, before) = (cubes_under_cursor(tab), shown_marks(tab))
      tab.press("space")
      after = shown_marks(tab)
      expect List.filled_by(64, cube => cube).filter(cube => after[cube] != before[cube])
        == expected
      expect second is :focus | :leave or expected.size == 1
    }
  }
}

// Which of three points in a cell are lighter than an open cube. That's its shape, since
// it takes no account of hue.
fn shape(tab: BrowserTab, slice: Int, cell: Int) -> Text {
  size = middle_of(tab, 0).0 * 2.0
  (x, y) = middle_of(tab, cell)
  [(0.0, 0.0), (0.07, 0.07), (0.0, 0.35)]
    .map(((across, down)) => tab.color_at(canvas(slice), x + across * size, y + down * size))
    .map(color => if color.r + color.g + color.b > 175 { "x" } else { "-" })
    .join("")
}

test "pencil bone and pencil rock are drawn in lines of their own, where ink is solid" {
  set_time_limit(120s)
  tab = open_game()
  tab.resize(1920, 1200)
  pencil_a_row(tab)
  expect [0, 5, 4, 7].map(cell => shape(tab, 4, cell)) == ["---", "xxx", "x-x", "xx-"]
}

test "the idea is flagged in its three slices, and nothing else is" {
  set_time_limit(120s)
  tab = open_game()
  tab.press("t")
  drag(tab, 3, 3, 7)
  on_the_flag = (0.6, 0.24)
  var flagged = List<(Int, Int)>()
  for slice in 0..12 {
    for cell in cells_where(tab, slice, on_the_flag, color => color.b > color.r + 80) {
      flagged.push((slice, cell))
    }
  }

  expect flagged == [(3, 3), (7, 15), (11, 12)]
}
