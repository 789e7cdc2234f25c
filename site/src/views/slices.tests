import test_tabs { css }
import ../helpers { open_game }

with test_tabs

test "in a short window, Fill rock stays inside its card" {
  set_time_limit(120s)
  tab = open_game()
  tab.resize(1280, 560)
  expect tab.is_visible("Fill rock in Top 4") and not tab.overflows_horizontally(css(".slice"))
}
