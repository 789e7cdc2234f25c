import test_tabs { css }
import ../helpers { mark_all_but_one, open_game }

with test_tabs

test "in a short window, Fill rock stays inside its card" {
  set_time_limit(120s)
  tab = open_game()
  tab.resize(1280, 560)
  expect tab.is_visible("Fill rock in Top 4") and not tab.overflows_horizontally(css(".slice"))
}

test "nothing spills out of any card, from the smallest size up" {
  set_time_limit(120s)
  tab = open_game()
  mark_all_but_one(tab)
  expect tab.count(css(".slice button")) == 9
  for height in 500..=800 by 10 {
    tab.resize(1280, height)
    expect not tab.overflows_horizontally(css(".slice"))
  }
}
