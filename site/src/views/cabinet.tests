import test_tabs { css, wait }
import ../helpers { click_cell, open_game, solve, wait_for_scan }

with test_tabs

test "a block that's only begun isn't in the cabinet" {
  set_time_limit(120s)
  tab = open_game()
  click_cell(tab, 4, 0)
  tab.click("Cabinet")
  expect tab.has_text(css("dialog"), "The shelves are bare.") and tab.count(css(".exhibit")) == 0
}

test "a fossil stays in the cabinet while it's dug again, and leads back to its block" {
  set_time_limit(120s)
  tab = open_game()
  solve(tab)
  names = tab.texts(css(".plaque h2"))
  tab.click("Dig it again")
  tab.click("Next number")
  tab.click("Cabinet")
  wait(400ms)
  expect tab.texts(css(".exhibit i")) == names and tab.texts(css(".exhibit small")) == ["Pebble 1"]
  portrait = css(".exhibit canvas")
  expect List
    .filled_by(20, i => tab.color_at(portrait, 50.0 + 8.0 * F64(i), 100.0))
    .any(color => color.r > 160)

  tab.click(css(".exhibit"))
  wait_for_scan(tab)
  expect tab.is_visible("No. 1") and tab.count(css("dialog")) == 0
}

test "the cabinet opens when a saved fossil has lost its spine" {
  set_time_limit(120s)
  tab = open_game()
  entry = `{"specimen": {"number": 2}, "find": {"side": 4, "spine": [], "jaw": []}}`
  tab.store(:local, "notebook", "\{\"entries\": [{entry}]}")
  tab.click("Cabinet")
  wait(400ms)
  expect tab.texts(css(".exhibit small")) == ["Pebble 2"]
}
