import test_tabs { BrowserTab, css }
import ../helpers { canvas, click_cell, message, middle_of, open_game, painted }

with test_tabs

// The cells of a slice that have a gold or a red frame.
fn framed(tab: BrowserTab, slice: Int) -> List<Int> {
  (half, _) = middle_of(tab, 0)
  List.filled_by(16, cell => cell).filter(cell => {
    (x, y) = middle_of(tab, cell)
    color = tab.color_at(canvas(slice), x - half * 0.86, y)
    color.r > 200 and color.b < 120
  })
}

test "a hint frames its cubes, shrinks as they're marked by hand, and can mark the rest" {
  set_time_limit(120s)
  tab = open_game()
  tab.click("Hint")
  expect message(tab)
    == "The 14 gold cubes are rock. If any of them were bone, Top 4 would have more bone than its patches add up to."
  expect tab.texts(css(".hinted h3")) == ["Top 4"]
  expect framed(tab, 6) == [12, 14, 15]

  tab.click("Rock")
  click_cell(tab, 6, 14)
  expect message(tab).starts_with("The 13 gold cubes are rock.") and framed(tab, 6) == [12, 15]
  tab.click("Mark rock")
  expect painted(tab, 3) == "#... .#.. .... ...." and framed(tab, 6).is_empty()
}

test "a hint points out the cube that joins stranded bone to the skeleton" {
  set_time_limit(120s)
  tab = open_game()
  tab.click("Fill rock in Top 4")
  tab.press("h")
  expect message(tab).starts_with("The gold cube is bone. It's needed to join the skeleton")

  // The bone at the bottom of Front 3 can only go up.
  expect framed(tab, 6) == [9]
  (x, y) = middle_of(tab, 13)
  stranded = tab.color_at(canvas(6), x - 8.0, y)
  expect stranded.g > stranded.r + 50
  tab.press("h")
  expect painted(tab, 6) == "???? ???? ?#?? .#.."
}

test "wrong marks are pointed out and rubbed out, and right ones stay" {
  set_time_limit(120s)
  tab = open_game()
  click_cell(tab, 4, 0)
  click_cell(tab, 4, 5)
  tab.click("Hint")
  expect message(tab) == "The mark in the red frame is wrong." and framed(tab, 4) == [5]
  tab.click("Rub out")
  expect painted(tab, 4) == "##?# ???? #??? ????"
}

test "a hint goes when the marks that it rested on are changed" {
  set_time_limit(120s)
  tab = open_game()
  tab.click("Fill rock in Top 4")
  tab.click("Hint")
  tab.click(each("Undo", "Start over"))
  expect tab.is_visible("Hint") and framed(tab, 6).is_empty()
}

test "the cursor shows in all of its cube's slices, even on a hinted cube" {
  set_time_limit(120s)
  tab = open_game()
  tab.click("Hint")
  helpers.point(tab, 3, 6)
  (half, _) = middle_of(tab, 0)
  for (slice, cell) in [(3, 6), (6, 14), (10, 13)] {
    (x, y) = middle_of(tab, cell)
    expect tab.color_at(canvas(slice), x - half * 0.86, y).b > 240
  }
}
