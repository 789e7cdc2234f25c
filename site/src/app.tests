import test_tabs { css }
import ./tests/helpers { canvas, click_cell, in_card, open_game, painted }

with test_tabs

test "the first screen has each slice's reading and its revealed cubes" {
  set_time_limit(120s)
  tab = open_game()
  expect tab.texts(css(".slice ul"))
    == ["11", "3 2 1 1", "2 2 1 1", "1 1", "8", "1 1 1", "7 1", "7", "10", "3 1 1", "2 1 1", "5 2"]
  expect painted(tab, "Top 1") == "?#?? ???? ???? ?#?#"
  expect painted(tab, "Front 2") == "???? ???. ???? ????"
  expect painted(tab, "Left 1") == "???? ???? ???# #???"
  expect tab.texts(in_card("Top 1", "header")) == ["Top 1 3/11"]
  expect tab.name_of(canvas("Front 2")).starts_with("open open open open, open open open rock,")
}

test "the help keeps the keys from the game, and Shift does what it says" {
  set_time_limit(120s)
  tab = open_game()
  tab.click("How to play")
  expect tab.has_text(css("dialog"), "The right button, or Shift, makes the other mark.")
  expect tab.has_text(css("dialog"), "Try an idea starts a trial, in which you mark in pencil")
  expect tab.has_text(css("dialog"), "Auto rock fills a slice with rock")
  for key in ["h", "t"] { tab.press(key) }
  tab.click("Back to the dig")
  expect tab.is_visible("Hint") and tab.is_visible("Try an idea")

  tab.key_down("shift")
  click_cell(tab, "Left 3", (1, 1))
  expect painted(tab, "Left 3") == ".??? ???? ???? ????"
}
