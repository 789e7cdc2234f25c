import test_tabs
import ../helpers { click_cell, open_game, painted, point }

with test_tabs

test "Space marks the framed cube when the mouse has moved it to another slice" {
  set_time_limit(120s)
  tab = open_game()
  click_cell(tab, 4, 0)
  point(tab, 5, 5)
  tab.press("space")
  expect painted(tab, 4) == "##?# ???? #??? ????" and painted(tab, 5) == "???? ?#?. ???? ????"
}
