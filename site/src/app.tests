import test_tabs { BrowserTab, css, role, wait }
import ./helpers { canvas, click_cell, in_card, open_game, painted }

with test_tabs

test "the first screen has each slice's reading and its revealed cubes" {
  set_time_limit(120s)
  tab = open_game()
  expect tab.texts(css(".slice ul"))
    == ["11", "3 2 1 1", "2 2 1 1", "1 1", "8", "1 1 1", "7 1", "7", "10", "3 1 1", "2 1 1", "5 2"]
  expect painted(tab, "Top 1") == "?#?? ???? ???? ?#?#"
  expect painted(tab, "Front 2") == "???? ???. ???? ????"
  expect painted(tab, "Left 1") == "???? ???? ???# #???"
  expect tab.texts(in_card("Top 1", "header")) == ["Top 1 3/11"]
  expect tab.name_of(canvas("Front 2")).starts_with("open open open open, open open open rock,")
}

test "the help keeps the keys from the game, and Shift does what it says" {
  set_time_limit(120s)
  tab = open_game()
  tab.click("How to play")
  expect tab.has_text(css("dialog"), "The right button, or Shift, makes the other mark.")
  expect tab.has_text(css("dialog"), "Try an idea starts a trial, in which you mark in pencil")
  expect tab.has_text(css("dialog"), "Auto rock fills a slice with rock")
  for key in ["h", "t"] { tab.press(key) }
  tab.click("Back to the dig")
  expect tab.is_visible("Hint") and tab.is_visible("Try an idea")

  tab.key_down("shift")
  click_cell(tab, "Left 3", (1, 1))
  expect painted(tab, "Left 3") == ".??? ???? ???? ????"
}

test "on a phone nothing spills sideways, and a hint's slice is scrolled into the clear" {
  set_time_limit(120s)
  tab = open_game()
  tab.resize(360, 700)
  tab.click("Hint")
  wait(1s)
  expect not tab.overflows_horizontally(css("html"))
    and not tab.overflows_horizontally(css(".buttons"))
  (hinted, panel) = (tab.bounding_box(css(".hinted")), tab.bounding_box(css(".panel")))
  expect hinted.y + hinted.height <= panel.y
    and not hinted.overlaps(tab.bounding_box(css("#model")))
}

// Whether all of this is in the window, with neither the model nor the tools over it.
fn is_in_the_clear(tab: BrowserTab, target: Str) -> Bool {
  (box, model) = (tab.bounding_box(target), tab.bounding_box(css("#model")))
  box.y >= max(model.y + model.height, 0.0)
    and box.y + box.height <= tab.bounding_box(css(".panel")).y
}

test "on a phone that's held sideways, a hint's cubes aren't left under the tools" {
  set_time_limit(120s)
  tab = open_game()
  tab.resize(740, 360)
  tab.click("Hint")
  wait(1s)
  expect is_in_the_clear(tab, css(".hinted canvas"))
}

test "in a narrow window, Tab doesn't stop on a slice that's under the tools" {
  set_time_limit(120s)
  tab = open_game()
  tab.resize(640, 720)
  tab.press_in(canvas("Front 3"), "tab")
  wait(1s)
  expect tab.is_focused(canvas("Front 4")) and is_in_the_clear(tab, canvas("Front 4"))
}

test "in narrow windows of every shape, the slice that has the focus or the hint is in the clear" {
  set_time_limit(480s)
  (width, height, block) = each(
    (320, 568, "pebble-1"),
    (390, 660, "cobble-1"),
    (740, 360, "pebble-1"),
    (900, 600, "pebble-1"),
  )

  tab = open_game("/?block={block}")
  tab.resize(width, height)
  tab.focus(canvas("Top 1"))
  stops = tab.count(css(".slice canvas, .slice button"))
  for key in ["tab", "shift+tab"] {
    for _ in 1..stops {
      tab.press(key)
      expect is_in_the_clear(tab, css(".slice :focus"))
    }
  }

  var slice_hints = 0
  while slice_hints < 5 {
    tab.press("h")
    if tab.count(css(".hinted")) == 1 {
      expect is_in_the_clear(tab, css(".hinted canvas")) and is_in_the_clear(tab, css(".hinted ul"))
      slice_hints += 1
    }

    tab.press("h")
  }
}

test "a trial's buttons fit narrow windows, and with a long message leave the slice in the clear" {
  set_time_limit(480s)
  (width, height) = each((320, 480), (320, 580), (320, 630), (568, 320), (640, 360), (900, 630))
  tab = open_game()
  tab.click("Fill rock in Top 4")
  for key in ["h", "t", "r"] { tab.press(key) }
  click_cell(tab, "Front 3", (3, 2))
  tab.resize(width, height)
  expect tab.count(css(".message p")) == 2
  for part in ["html", ".buttons", ".trial"] { expect not tab.overflows_horizontally(css(part)) }
  for slice in ["Top 1", "Front 2", "Left 4", "Front 4", "Top 3"] {
    tab.focus(canvas(slice))
    expect is_in_the_clear(tab, canvas(slice))
  }
}

test "the largest block's slices and tools fit a laptop's window" {
  set_time_limit(120s)
  tab = open_game("/?block=boulder-3")
  tab.click("Hint")
  expect not tab.overflows_horizontally(css("html"))
    and not tab.overflows_horizontally(css(".buttons"))
  last = tab.bounding_box(role(:group, "Left 6"))
  expect last.y + last.height <= 800.0
}
