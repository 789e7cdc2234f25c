// The page in windows of every size.
import test_tabs { BrowserTab, css, role, wait }
import ./helpers {
  canvas, click_cell, mark_all_but_one, open_game, painted, painted_on, shown_marks,
}

with test_tabs

// The layouts in layouts.css, with the smallest window of each, in pixels.
table Layout           | width: Int | height: Int {
  small_phone          | 320        | 480
  phone                | 384        | 480
  small_sideways_phone | 552        | 320
  sideways_phone       | 624        | 320
  narrow_column        | 704        | 320
  column               | 736        | 320
  wide                 | 992        | 480
}

// The last is the smallest phone on its side, which is still too narrow for a sideways layout.
const windows = Layout.all.map(layout => (layout.width, layout.height)) + [(480, 320)]

const style_sheet: Str = embed "../../layouts.css"

test "the layouts here start at the widths where the style sheet changes" {
  var widths = Set<Int>()
  for query in style_sheet.lines()
      .filter(line => line.contains("@media") and line.contains("width")) {
    for word in query.replace("(", " ").replace(")", " ").words() {
      if word.strip_suffix("rem")?.to_float() is some(rem) {
        widths.add((rem * 16.0).to_int() else panic("it's a width"))
      }
    }
  }

  // Nothing changes at the first, which is just the narrowest that's tried.
  expect widths == Set.of(Layout.all[1..].map(layout => layout.width))
}

test "on a phone nothing spills sideways, and a hint's slice is scrolled into the clear" {
  set_time_limit(120s)
  tab = open_game()
  tab.resize(360, 700)
  tab.click("Hint")
  wait(1s)
  expect not tab.overflows_horizontally(css("html"))
    and not tab.overflows_horizontally(css(".buttons"))
  (hinted, panel) = (tab.bounding_box(css(".hinted")), tab.bounding_box(css(".panel")))
  expect hinted.y + hinted.height <= panel.y
    and not hinted.overlaps(tab.bounding_box(css("#model")))
}

// Whether all of this is in the window, with neither the model nor the tools over it.
fn is_in_the_clear(tab: BrowserTab, target: Str) -> Bool {
  (box, model) = (tab.bounding_box(target), tab.bounding_box(css("#model")))
  box.y >= max(model.y + model.height, 0.0)
    and box.y + box.height <= tab.bounding_box(css(".panel")).y
}

test "on a phone that's held sideways, a hint's cubes aren't left under the tools" {
  set_time_limit(120s)
  tab = open_game()
  tab.resize(740, 360)
  tab.click("Hint")
  wait(1s)
  expect is_in_the_clear(tab, css(".hinted canvas"))
}

test "in a narrow window, Tab doesn't stop on a slice that's under the tools" {
  set_time_limit(120s)
  tab = open_game()
  tab.resize(640, 720)
  tab.press_in(canvas("Front 3"), "tab")
  wait(1s)
  expect tab.is_focused(canvas("Front 4")) and is_in_the_clear(tab, canvas("Front 4"))
}

test "in narrow windows of every shape, the slice that has the focus or the hint is in the clear" {
  set_time_limit(480s)
  (width, height, block) = each(
    (320, 568, "pebble-1"),
    (390, 660, "cobble-1"),
    (740, 360, "pebble-1"),
    (900, 600, "pebble-1"),
  )

  tab = open_game("/?block={block}")
  tab.resize(width, height)
  tab.focus(canvas("Top 1"))
  stops = tab.count(css(".slice canvas, .slice button"))
  for key in ["tab", "shift+tab"] {
    for _ in 1..stops {
      tab.press(key)
      expect is_in_the_clear(tab, css(".slice :focus"))
    }
  }

  var slice_hints = 0
  while slice_hints < 5 {
    tab.press("h")
    if tab.count(css(".hinted")) == 1 {
      expect is_in_the_clear(tab, css(".hinted canvas")) and is_in_the_clear(tab, css(".hinted ul"))
      slice_hints += 1
    }

    tab.press("h")
  }
}

test "a trial's buttons fit narrow windows, and with a long message leave the slice in the clear" {
  set_time_limit(480s)
  (width, height) = each((320, 480), (320, 580), (320, 630), (568, 320), (640, 360), (900, 630))
  tab = open_game()
  tab.click("Fill rock in Top 4")
  for key in ["h", "t", "r"] { tab.press(key) }
  click_cell(tab, "Front 3", (3, 2))
  tab.resize(width, height)
  expect tab.count(css(".message p")) == 2
  for part in ["html", ".buttons", ".trial"] { expect not tab.overflows_horizontally(css(part)) }
  for slice in ["Top 1", "Front 2", "Left 4", "Front 4", "Top 3"] {
    tab.focus(canvas(slice))
    expect is_in_the_clear(tab, canvas(slice))
  }
}

test "the largest block's slices and tools fit a laptop's window" {
  set_time_limit(120s)
  tab = open_game("/?block=boulder-3")
  tab.click("Hint")
  expect not tab.overflows_horizontally(css("html"))
    and not tab.overflows_horizontally(css(".buttons"))
  last = tab.bounding_box(role(:group, "Left 6"))
  expect last.y + last.height <= 800.0
}

test "in a short window, Fill rock stays inside its card" {
  set_time_limit(120s)
  tab = open_game()
  tab.resize(1280, 560)
  expect tab.is_visible("Fill rock in Top 4") and not tab.overflows_horizontally(css(".slice"))
}

test "nothing spills out of any card, from the smallest size up" {
  set_time_limit(120s)
  tab = open_game()
  mark_all_but_one(tab)
  expect tab.count(css(".slice button")) == 9
  for height in 500..=800 by 10 {
    tab.resize(1280, height)
    expect not tab.overflows_horizontally(css(".slice"))
  }
}

test "on any touch screen, each tool is whole and 24 pixels wide, and Start over is clear of Hint" {
  set_time_limit(480s)
  tab = open_game(has_touch_screen: true)
  if each(false, true) { tab.press("t") }

  // The button reads Hint, Mark rock, Hint and Mark bone.
  for _ in 0..4 {
    for (width, height) in windows {
      tab.resize(width, height)
      expect not tab.overflows_horizontally(css("html, .buttons, .modes, .trial, .tools button"))
      for box in tab.bounding_boxes(css(".tools button")) {
        expect box.width >= 24.0 and box.x >= 0.0 and box.x + box.width <= F64(width)
      }

      button = tab.bounding_box("Start over")
      expect button.x + button.width + 4.0 <= tab.bounding_box(css("button.help")).x
    }

    tab.press("h")
  }
}

test "on any touch screen, a second tap on Start over doesn't answer its question" {
  set_time_limit(480s)
  tab = open_game(has_touch_screen: true)
  click_cell(tab, "Front 1", (1, 1))
  if each(false, true) { tab.press("t") }
  marks = shown_marks(tab)
  for (width, height) in windows {
    tab.resize(width, height)
    button = tab.bounding_box("Start over")
    tab.tap("Start over")

    // The question slides in.
    for _ in 0..3 {
      expect not tab.bounding_boxes(css("dialog button")).any(box => box.overlaps(button))
      wait(200ms)
    }

    tab.press("escape")
    tab.double_click("Start over")
    expect tab.count(css("dialog")) == 1
    for key in ["ctrl+z", "escape"] { tab.press(key) }
    expect shown_marks(tab) == marks
  }
}

test "the switch fits beside a trial's buttons and a hint, from 320 pixels up" {
  set_time_limit(240s)
  tab = open_game(has_touch_screen: each(false, true))
  for key in ["h", "t"] { tab.press(key) }
  for width in Layout.all.map(layout => layout.width) {
    tab.resize(width, 600)
    for part in ["html", ".trial", ".auto-rock"] {
      expect not tab.overflows_horizontally(css(part))
    }

    switch = tab.bounding_box(css(".auto-rock"))
    expect switch.x + switch.width <= F64(width) and switch.y + switch.height <= 600.0
    for part in [".message p", ".buttons", ".trial"] {
      expect not switch.overlaps(tab.bounding_box(css(part)))
    }
  }
}

test "a slice is drawn again at its new size when the window changes, and the help has its picture" {
  set_time_limit(120s)
  tab = open_game(window: (1280, 800))
  click_cell(tab, "Front 1", (1, 1))
  tab.hover("Bone")
  pixels_before = tab.attribute(canvas("Front 1"), "width")
  tab.resize(390, 780)
  wait(1s)
  pixels = tab.attribute(canvas("Front 1"), "width")
  expect pixels != pixels_before and pixels == tab.bounding_box(canvas("Front 1")).width.to_fixed(0)
  expect painted(tab, "Front 1") == "##?# ???? #??? ????"

  tab.click("How to play")
  wait(1s)
  expect painted_on(tab, css("dialog canvas"), 4) == "##.. #..# .#.# ...."
}
