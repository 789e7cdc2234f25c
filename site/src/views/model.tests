import test_tabs { BrowserTab, css, wait }
import ../tests/helpers { click_cell, drag, mark_all_but_one, open_game }

with test_tabs

// The red of a row of pixels across the model, which is enough to tell one picture from another.
fn sample(tab: BrowserTab) -> List<Int> {
  wait(1s)
  box = tab.bounding_box(css("#model"))

  // The block is centered, and its size follows the canvas's shorter side.
  gap = min(box.width, box.height) * 0.03
  List.filled_by(
    20,
    i => tab.color_at(css("#model"), box.width / 2.0 + gap * F64(i - 10), box.height * 0.43).r,
  )
}

test "the model turns until it's stopped, and then by dragging or the keys" {
  set_time_limit(120s)
  tab = open_game()
  expect sample(tab) != sample(tab)
  tab.click("Stop turning")
  stopped = sample(tab)
  expect sample(tab) == stopped

  tab.point_at(css("#model"), 100.0, 100.0)
  tab.pointer_down()
  tab.point_at(css("#model"), 180.0, 100.0)
  tab.pointer_up()
  dragged = sample(tab)
  expect dragged != stopped
  tab.press_in(css("#model"), "left")
  expect sample(tab) != dragged
}

test "bone that's marked in a slice appears in the model" {
  set_time_limit(120s)
  tab = open_game()
  tab.click("Stop turning")
  before = sample(tab).count(red => red > 140)
  drag(tab, "Top 2", (2, 1), (2, 4))
  tab.hover("Bone")
  expect sample(tab).count(red => red > 140) >= before + 3
}

test "pencil bone appears in the model, and looks different once it's kept" {
  set_time_limit(120s)
  tab = open_game()
  tab.click("Stop turning")
  tab.press("t")
  before = sample(tab)
  drag(tab, "Top 2", (2, 1), (2, 4))
  tab.hover("Bone")
  penciled = sample(tab)
  expect penciled != before
  tab.click("Keep")
  expect sample(tab).count(red => red > 140) >= penciled.count(red => red > 140) + 3
}

test "finishing makes the rock solid, and then crumbles it away" {
  set_time_limit(120s)
  tab = open_game()
  tab.click("Stop turning")
  mark_all_but_one(tab)
  click_cell(tab, "Front 1", (1, 1))
  expect not sample(tab).has(0)
  wait(6s)
  expect sample(tab).count(red => red == 0) >= 5 and sample(tab).any(red => red > 140)
}
