// The example in README.md. If this has to change, so does that.
import test_tabs { css }
import ./helpers { click_cell, framed_by_advice, in_card, message, open_game, spoken }

with test_tabs

test "the first few moves on Pebble 1 go as the README says" {
  set_time_limit(120s)
  tab = open_game("/?block=pebble-1")
  expect spoken(tab, "Top 4") == "#??? ?#?? ???? ????"
    and tab.texts(in_card("Top 4", "ul")) == ["1 1"]

  tab.click("Fill rock in Top 4")
  expect spoken(tab, "Top 4") == "#... .#.. .... ...." and tab.count(in_card("Top 4", ".done")) == 1
  expect message(tab)
    == "6 of 26 bone cubes are marked, in 6 pieces. They all have to join up, face to face."

  tab.click("Hint")
  expect framed_by_advice(tab, "Front 3") == [(3, 2)]
  expect message(tab)
    == "The gold cube is bone. It's needed to join the skeleton: every way from the green bone to the rest goes through it."

  click_cell(tab, "Front 3", (3, 2))
  expect spoken(tab, "Front 3") == "???? ???? ?#?? .#.."
  expect spoken(tab, "Top 3") == "???? ?#?? ???? #???"
  expect spoken(tab, "Left 2") == "#??# ???? ?#?? .#.."
  progress = message(tab)
  expect progress.starts_with("7 of 26 bone cubes are marked, in 6 pieces.")

  click_cell(tab, "Top 4", (1, 4))
  expect tab.texts(css(".faulty h3")) == ["Top 4"]
  expect message(tab) == "Top 4 has more bone than its patches add up to."

  tab.click("Undo")
  expect spoken(tab, "Top 4") == "#... .#.. .... ...." and tab.count(css(".faulty")) == 0
  expect message(tab) == progress
}
