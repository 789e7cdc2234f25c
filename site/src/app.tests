import test_tabs { css }
import ./helpers { canvas, click_cell, open_game, painted }

with test_tabs

test "the first screen has each slice's reading and its revealed cubes" {
  set_time_limit(120s)
  tab = open_game()
  expect tab.texts(css(".slice ul"))
    == ["11", "3 2 1 1", "2 2 1 1", "1 1", "8", "1 1 1", "7 1", "7", "10", "3 1 1", "2 1 1", "5 2"]
  expect painted(tab, 0) == "?#?? ???? ???? ?#?#"
  expect painted(tab, 5) == "???? ???. ???? ????"
  expect painted(tab, 8) == "???? ???? ???# #???"
  expect tab.texts(css("#slice-0 header")) == ["Top 1 3/11"]
  expect tab.name_of(canvas(5)).starts_with("open open open open, open open open rock,")
}

test "the help keeps the keys from the game, and Shift does what it says" {
  set_time_limit(120s)
  tab = open_game()
  tab.click("How to play")
  expect tab.has_text(css("dialog"), "The right button, or Shift, makes the other mark.")
  tab.press("h")
  tab.click("Back to the dig")
  expect tab.is_visible("Hint")

  tab.key_down("shift")
  click_cell(tab, 10, 0)
  expect painted(tab, 10) == ".??? ???? ???? ????"
}
