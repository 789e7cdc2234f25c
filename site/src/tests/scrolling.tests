// A touch in a scroll marks nothing. test/glide.mjs tries that on real glides.
import test_tabs { BrowserTab, css, wait }
import ./helpers {
  Cell, canvas, cell_size, click_cell, middle_of, open_game, point, shown_marks, spoken,
}

with test_tabs

// Front 1 and Top 4 of Pebble 1 are both left in the clear, since a step would scroll to one that
// wasn't.
fn open_scrolled_down() -> BrowserTab {
  tab = open_game(has_touch_screen: true, window: (390, 1100))
  tab.scroll_by(css(".panel"), 0.0, tab.bounding_box(canvas("Front 1")).y - 640.0)
  wait(1s)
  tab
}

fn nudge(tab: BrowserTab) { tab.scroll_by(canvas("Front 1"), 0.0, 3.0) }

fn land(tab: BrowserTab, slice: Str, cell: Cell) {
  (x, y) = middle_of(tab, cell)
  tab.finger_down(canvas(slice), x, y)
}

fn slide(tab: BrowserTab, slice: Str, cell: Cell) {
  (x, y) = middle_of(tab, cell)
  tab.finger_move(canvas(slice), x, y)
}

type Gesture = tap | hold | slide | hold_and_slide | fill_rock

fn make(tab: BrowserTab, gesture: Gesture) {
  if gesture == :fill_rock { return tab.tap("Fill rock in Top 4") }
  land(tab, "Front 1", (2, 1))
  if gesture is :hold | :hold_and_slide { wait(400ms) }
  if gesture is :slide | :hold_and_slide { slide(tab, "Front 1", (2, 4)) }
  tab.finger_up()
}

test "no touch that lands in a scroll changes a cube, and each does a quarter of a second after" {
  set_time_limit(240s)
  tab = open_scrolled_down()
  is_in_trial = each(false, true)
  if is_in_trial { tab.press("t") }
  for gesture in Gesture.all {
    before = (shown_marks(tab), tab.stored(:local, "notebook"))
    nudge(tab)
    make(tab, gesture)
    wait(1s)
    expect (shown_marks(tab), tab.stored(:local, "notebook")) == before
    expect tab.is_enabled("Undo") == is_in_trial

    nudge(tab)
    wait(250ms)
    make(tab, gesture)
    expect shown_marks(tab) != before.0
    tab.press("ctrl+z")
  }
}

test "a finger that the page scrolls under leaves no mark" {
  set_time_limit(120s)
  tab = open_scrolled_down()
  land(tab, "Front 1", (2, 1))
  expect spoken(tab, "Front 1") == "?#?# #??? #??? ????"
  nudge(tab)
  wait(400ms)
  slide(tab, "Front 1", (2, 4))
  tab.finger_up()
  expect spoken(tab, "Front 1") == "?#?# ???? #??? ????" and tab.is_disabled("Undo")
}

test "the mouse and the keys work in a scroll" {
  set_time_limit(120s)
  tab = open_scrolled_down()
  nudge(tab)
  click_cell(tab, "Front 1", (2, 1))
  nudge(tab)
  for key in ["right", "space"] { tab.press(key) }
  point(tab, "Front 1", (2, 3))
  tab.pointer_down()
  nudge(tab)
  tab.pointer_up()
  expect spoken(tab, "Front 1") == "?#?# ###? #??? ????"

  nudge(tab)
  tab.tap("Fill rock in Top 4")
  if each(true, false) {
    tab.click("Fill rock in Top 4")
  } else {
    tab.press_in("Fill rock in Top 4", "enter")
  }

  expect spoken(tab, "Top 4") == "#... .#.. .... ...."
}

test "quick taps all count at the foot of the page, which a shorter message pulls back" {
  set_time_limit(120s)
  tab = open_scrolled_down()
  tab.resize(320, 640)
  tab.scroll_by(css(".panel"), 0.0, 5000.0)
  wait(1s)
  resting_y = tab.bounding_box(canvas("Left 3")).y
  for cell in [(1, 1), (1, 2), (1, 3), (1, 4), (2, 1), (2, 2)] {
    land(tab, "Left 3", cell)
    wait(50ms)
    tab.finger_up()
    wait(50ms)
  }

  expect tab.bounding_box(canvas("Left 3")).y > resting_y
    and spoken(tab, "Left 3") == "#### ##?? ???? ????"
}

test "a finger stays in its row when its own mark pulls the page back, wherever in a cube it lands" {
  set_time_limit(240s)
  tab = open_scrolled_down()
  tab.resize(320, 640)
  size = cell_size(tab)
  for depth in [0.1, 0.3, 0.5, 0.7, 0.9] {
    tab.scroll_by(css(".panel"), 0.0, 5000.0)
    wait(1s)
    resting_y = tab.bounding_box(canvas("Left 3")).y
    tab.finger_down(canvas("Left 3"), size * 0.5, size * (1.0 + depth))
    shift = tab.bounding_box(canvas("Left 3")).y - resting_y
    tab.finger_move(canvas("Left 3"), size * 2.5, size * (1.0 + depth) - shift)
    tab.finger_up()
    expect shift > 0.0 and spoken(tab, "Left 3") == "???? ###? ???? ????"
    tab.press("ctrl+z")
  }
}
