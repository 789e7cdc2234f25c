import test_tabs { css }
import ./helpers { canvas, open_game, painted }

with test_tabs

test "the first screen has each slice's reading and its revealed cubes" {
  set_time_limit(120s)
  tab = open_game()
  expect tab.texts(css(".slice ul"))
    == ["11", "3 2 1 1", "2 2 1 1", "1 1", "8", "1 1 1", "7 1", "7", "10", "3 1 1", "2 1 1", "5 2"]
  expect painted(tab, 0) == "?#?? ???? ???? ?#?#"
  expect painted(tab, 5) == "???? ???. ???? ????"
  expect painted(tab, 8) == "???? ???? ???# #???"
  expect tab.texts(css("#slice-0 header")) == ["Top 1 3/11"]
  expect tab.name_of(canvas(5)).starts_with("open open open open, open open open rock,")
}
