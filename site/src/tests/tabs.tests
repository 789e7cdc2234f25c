// The notebook is shared by all of the browser's tabs.
import json
import test_tabs { BrowserTab, css, wait }
import ../notebook { Entry }
import ../specimen { Number, Specimen }
import ./helpers {
  agree_to_start_over, canvas, click_cell, click_cells, mark_all_but_one, open_game, painted,
  pencil_a_row, point, saved, shown_marks, solve, spoken, start_over, wait_for_scan,
}

with test_tabs

test "two tabs share one block's marks, and Undo in one can't erase the other's" {
  set_time_limit(120s)
  (first, second) = (open_game(), open_game())
  click_cell(first, "Left 3", (1, 1))
  click_cell(second, "Left 3", (1, 2))
  wait(200ms)
  expect painted(first, "Left 3") == "##?? ???? ???? ????" and first.is_disabled("Undo")
}

test "a tab that slept through a save adds its next mark to what was saved" {
  set_time_limit(120s)
  tab = open_game()
  click_cell(tab, "Left 3", (1, 1))
  saved_elsewhere = tab.stored(:local, "notebook") else panic("the mark was saved")
  start_over(tab)
  tab.store(:local, "notebook", saved_elsewhere, is_heard: false)

  click_cell(tab, "Left 3", (1, 3))
  expect painted(tab, "Left 3") == "#?#? ???? ???? ????"
  tab.reload()
  wait_for_scan(tab)
  expect painted(tab, "Left 3") == "#?#? ???? ???? ????"
}

test "a drag and Undo outlast another tab's opening" {
  set_time_limit(120s)
  tab = open_game()
  click_cell(tab, "Left 3", (4, 4))
  point(tab, "Left 3", (1, 1))
  tab.pointer_down()
  _ = open_game("/?block=pebble-2")
  point(tab, "Left 3", (1, 4))
  tab.pointer_up()
  expect painted(tab, "Left 3") == "#### ???? ???? ???#" and tab.is_enabled("Undo")
}

type Move = click | space | fill | hint

fn make(tab: BrowserTab, move: Move) {
  match move {
    :click => click_cell(tab, "Left 3", (1, 1))
    :space => tab.press_in(canvas("Left 1"), "space")
    :fill => tab.click("Fill rock in Top 4")
    :hint => for _ in 0..2 { tab.press("h") }
  }
}

// Marks a Pebble's first cube as bone, as another tab would.
fn mark_elsewhere(tab: BrowserTab, number: Number, is_heard: Bool) {
  var notebook = saved(tab)
  marks = "#" + notebook.entry(Specimen {}).marks[1..]
  notebook.write(Entry { specimen: Specimen { number }, marks })
  tab.store(:local, "notebook", json.encode(notebook), is_heard: is_heard)
}

test "every move adds to what another tab saved, whether or not this one heard of it" {
  set_time_limit(240s)
  tab = open_game()
  for move in Move.all {
    make(tab, move)
    alone = shown_marks(tab)
    start_over(tab)
    for (number, is_heard) in [(1, true), (1, false), (2, true), (2, false)] {
      mark_elsewhere(tab, number, is_heard)
      make(tab, move)
      expected = if number == 1 { "#" + alone[1..] } else { alone }
      expect shown_marks(tab) == expected and saved(tab).entry(Specimen {}).marks == expected
      expect saved(tab).entry(Specimen { number }).marks.starts_with("#") and tab.is_enabled("Undo")
      start_over(tab)
    }
  }
}

test "a save for another block changes nothing here, at any point in a drag, Undo or Redo" {
  set_time_limit(240s)
  is_heard = each(true, false)
  tab = open_game()
  click_cell(tab, "Front 1", (4, 4))
  for step, row in ["????", "#???", "####", "####", "????", "####"] {
    mark_elsewhere(tab, 2 + step, is_heard)
    match step {
      0 => point(tab, "Front 1", (2, 1))
      1 => tab.pointer_down()
      2 => point(tab, "Front 1", (2, 4))
      3 => tab.pointer_up()
      4 => tab.click("Undo")
      else => tab.click("Redo")
    }

    expect shown_marks(tab)[..16] == "?#?#{row}#??????#"
  }
}

test "Dig it again spares the marks of a tab that's already digging it again" {
  set_time_limit(240s)
  tab = open_game()
  click_cell(tab, "Left 3", (1, 1))
  (begun, marks) = (json.encode(saved(tab)), shown_marks(tab))
  tab.click("Undo")
  solve(tab)
  tab.store(:local, "notebook", begun, is_heard: false)
  tab.click("Dig it again")
  expect shown_marks(tab) == marks and saved(tab).entry(Specimen {}).marks == marks
}

test "a trial keeps its order through a visit to another block and a reload, and tabs share it" {
  set_time_limit(240s)
  first = open_game()
  pencil_a_row(first)
  first.click("Next number")
  wait_for_scan(first)
  expect first.is_visible("Try an idea") and spoken(first, "Front 1") == "???? ???? ???? ????"
  first.click("Previous number")
  wait_for_scan(first)
  expect spoken(first, "Front 1") == "?#?# b.Br #??? ????"
  first.reload()
  wait_for_scan(first)
  second = open_game()
  for tab in [first, second] { expect spoken(tab, "Front 1") == "?#?# b.Br #??? ????" }

  click_cell(second, "Front 1", (2, 3))
  wait(200ms)
  for tab in [first, second] { expect spoken(tab, "Front 1") == "?#?# B.?r #??? ????" }
  [first, second][each(0, 1)].click("Drop")
  wait(200ms)
  for tab in [first, second] {
    expect spoken(tab, "Front 1") == "?#?# ?.?? #??? ????" and tab.is_visible("Try an idea")
  }
}

test "another tab's pencil drops this one's drag and Undo, but only its ink takes the hint away" {
  set_time_limit(240s)
  (first, second) = (open_game(), open_game())
  for key in ["h", "t"] { first.press(key) }
  point(first, "Left 3", (1, 1))
  first.pointer_down()
  expect second.is_disabled("Keep")
  click_cell(second, "Left 3", (1, 2))
  wait(200ms)
  first.pointer_up()
  expect spoken(first, "Left 3") == "?B?? ???? ???? ????" and first.is_disabled("Undo")
  expect first.is_visible("Mark rock")
  second.click("Keep")
  wait(200ms)
  expect first.is_visible("Hint") and saved(first).entry(Specimen {}).hints == 1
}

test "a tab that missed the end of a trial doesn't put its next guess in ink" {
  set_time_limit(120s)
  tab = open_game()
  click_cell(tab, "Front 1", (1, 1))
  (ended, marks) = (json.encode(saved(tab)), shown_marks(tab))
  for move in [Move.click, Move.space, Move.fill] {
    tab.press("t")
    tab.store(:local, "notebook", ended, is_heard: false)
    make(tab, move)
    expect shown_marks(tab) == marks and tab.is_visible("Try an idea")
  }
}

test "a drag goes by Auto rock as another tab has set it by the end, heard or not" {
  set_time_limit(120s)
  tab = open_game()
  click_cells(tab, "Front 2", [(1, 1), (3, 1)])
  for (is_on, is_heard) in [(true, true), (false, true), (true, false), (false, false)] {
    point(tab, "Front 2", (3, 4))
    tab.pointer_down()
    tab.store(:local, "auto_rock", json.encode(is_on), is_heard: is_heard)
    expect spoken(tab, "Front 2") == "#??? ???. #??# ????"
    tab.pointer_up()
    expect spoken(tab, "Front 2")
      == if is_on { "#... .... #..# ...." } else { "#??? ???. #??# ????" }
    expect tab.is_checked("Auto rock") == is_on
    tab.click("Undo")
  }
}

test "Start over clears a mark that another tab made while it asked, and Undo brings both back" {
  set_time_limit(120s)
  (first, second) = (open_game(), open_game())
  untouched = shown_marks(first)
  click_cell(first, "Front 1", (1, 1))
  first.click("Start over")
  click_cell(second, "Front 1", (1, 3))
  agree_to_start_over(first)
  wait(200ms)
  for tab in [first, second] { expect shown_marks(tab) == untouched }
  first.click("Undo")
  wait(200ms)
  for tab in [first, second] { expect spoken(tab, "Front 1") == "#### ???? #??? ????" }
}

test "Start over spares a block that another tab finished while it asked" {
  set_time_limit(120s)
  (first, second) = (open_game(), open_game())
  click_cell(first, "Front 1", (1, 1))
  first.click("Start over")
  mark_all_but_one(second)
  agree_to_start_over(first)
  wait(200ms)
  expect first.count(css("dialog")) == 0
  for tab in [first, second] {
    expect tab.is_visible("Pebble 1 solved: 26 bone cubes, no hints")
  }
}
