// The notebook is shared by all of the browser's tabs.
import test_tabs { BrowserTab, css, wait }
import ./helpers {
  canvas, click_cell, click_cells, drag, open_game, pencil_a_row, point, saved, shown_marks, solve,
  spoken, start_over, wait_for_scan,
}

with test_tabs

type Move = click | space | fill | hint

fn make(tab: BrowserTab, move: Move) {
  match move {
    :click => click_cell(tab, "Left 3", (1, 1))
    :space => tab.press_in(canvas("Left 1"), "space")
    :fill => tab.click("Fill rock in Top 4")
    :hint => for _ in 0..2 { tab.press("h") }
  }
}

// Marks a Pebble's first cube as bone, as another tab would.
fn mark_elsewhere(tab: BrowserTab, number: Number, is_heard: Bool) {
  var notebook = saved(tab)
  marks = "#" + notebook.entry(Specimen {}).marks[1..]
  notebook.write(Entry { specimen: Specimen { number }, marks })
  tab.store(:local, "notebook", json.encode(notebook), is_heard: is_heard)
}

test "every move adds to what another tab saved, whether or not this one heard of it" {
  set_time_limit(240s)
  tab = open_game()
  for move in Move.all {
    make(tab, move)
    alone = shown_marks(tab)
    start_over(tab)
    for (number, is_heard) in [(1, true), (1, false), (2, true), (2, false)] {
      mark_elsewhere(tab, number, is_heard)
      make(tab, move)
      expected = if number == 1 { "#" + alone[1..] } else { alone }
      expect shown_marks(tab) == expected and saved(tab).entry(Specimen {}).marks == expected
      expect saved(tab).entry(Specimen { number }).marks.starts_with("#") and tab.is_enabled("Undo")
      start_over(tab)
    }
  }
}

test "a save for another block changes nothing here, at any point in a drag, Undo or Redo" {
  set_time_limit(240s)
  is_heard = each(true, false)
  tab = open_game()
  click_cell(tab, "Front 1", (4, 4))
  for step, row in ["????", "#???", "####", "####", "????", "####"] {
    mark_elsewhere(tab, 2 + step, is_heard)
    match step {
      0 => point(tab, "Front 1", (2, 1))
      1 => tab.pointer_down()
      2 => point(tab, "Front 1", (2, 4))
      3 => tab.pointer_up()
      4 => tab.click("Undo")
      else => tab.click("Redo")
    }

    expect shown_marks(tab)[..16] == "?#?#{row}#??????#"
  }
}

test "Dig it again spares the marks of a tab that's already digging it again" {
  set_time_limit(240s)
  tab = open_game()
  click_cell(tab, "Left 3", (1, 1))
  (begun, marks) = (json.encode(saved(tab)), shown_marks(tab))
  tab.click("Undo")
  solve(tab)
  tab.store(:local, "notebook", begun, is_heard: false)
  tab.click("Dig it again")
  expect shown_marks(tab) == marks and saved(tab).entry(Specimen {}).marks == marks
}

test "marks that couldn't be stored stay on show, and are saved once there's room" {
  set_time_limit(120s)
  tab = open_game()
  click_cell(tab, "Front 1", (2, 1))
  tab.set_storage_full(true)
  click_cells(tab, "Front 1", [(2, 2), (2, 3)])
  tab.set_storage_full(false)
  click_cell(tab, "Front 1", (2, 4))
  expect saved(tab).entry(Specimen {}).marks.starts_with("?#?#####")
}

test "a trial keeps its order through a visit to another block and a reload, and tabs share it" {
  set_time_limit(240s)
  first = open_game()
  pencil_a_row(first)
  first.click("Next number")
  wait_for_scan(first)
  expect first.is_visible("Try an idea") and spoken(first, "Front 1") == "???? ???? ???? ????"
  first.click("Previous number")
  wait_for_scan(first)
  expect spoken(first, "Front 1") == "?#?# b.Br #??? ????"
  first.reload()
  wait_for_scan(first)
  second = open_game()
  for tab in [first, second] { expect spoken(tab, "Front 1") == "?#?# b.Br #??? ????" }

  click_cell(second, "Front 1", (2, 3))
  wait(200ms)
  for tab in [first, second] { expect spoken(tab, "Front 1") == "?#?# B.?r #??? ????" }
  [first, second][each(0, 1)].click("Drop")
  wait(200ms)
  for tab in [first, second] {
    expect spoken(tab, "Front 1") == "?#?# ?.?? #??? ????" and tab.is_visible("Try an idea")
  }
}

test "another tab's pencil drops this one's drag and Undo, but only its ink takes the hint away" {
  set_time_limit(240s)
  (first, second) = (open_game(), open_game())
  for key in ["h", "t"] { first.press(key) }
  point(first, "Left 3", (1, 1))
  first.pointer_down()
  expect second.is_disabled("Keep")
  click_cell(second, "Left 3", (1, 2))
  wait(200ms)
  first.pointer_up()
  expect spoken(first, "Left 3") == "?B?? ???? ???? ????" and first.is_disabled("Undo")
  expect first.is_visible("Mark rock")
  second.click("Keep")
  wait(200ms)
  expect first.is_visible("Hint") and saved(first).entry(Specimen {}).hints == 1
}

test "a tab that missed the end of a trial doesn't put its next guess in ink" {
  set_time_limit(120s)
  tab = open_game()
  click_cell(tab, "Front 1", (1, 1))
  (ended, marks) = (json.encode(saved(tab)), shown_marks(tab))
  for move in [Move.click, Move.space, Move.fill] {
    tab.press("t")
    tab.store(:local, "notebook", ended, is_heard: false)
    make(tab, move)
    expect shown_marks(tab) == marks and tab.is_visible("Try an idea")
  }
}

test "a damaged trial keeps only the pencil that could have been put there" {
  set_time_limit(120s)
  tab = open_game()
  click_cell(tab, "Front 1", (1, 1))
  var notebook = saved(tab)
  trial = [-1, 0, 1, 5, 64, 4, 5].map(cube => PencilMark { cube, is_bone: false })
  notebook.write(Entry { ..notebook.entry(Specimen {}), trial })
  tab.store(:local, "notebook", json.encode(notebook))
  expect spoken(tab, "Front 1") == "##?# rR?? #??? ????"
}

test "a Boulder can have every cube in pencil" {
  set_time_limit(120s)
  tab = open_game("/?block=boulder-1")
  var notebook = saved(tab)
  trial = List.filled_by(216, cube => PencilMark { cube, is_bone: cube % 3 == 0 })
  notebook.write(Entry { specimen: notebook.last_opened, marks: shown_marks(tab), trial })
  tab.store(:local, "notebook", json.encode(notebook))
  drag(tab, "Front 1", (1, 1), (1, 6))
  expect spoken(tab, "Front 1").starts_with("?R.?rr ")
  tab.click("Keep")
  expect spoken(tab, "Front 1").starts_with("?..?.. ") and not shown_marks(tab)[6..].has('?')
  tab.click("Undo")
  expect spoken(tab, "Front 1").starts_with("?R.?rr ")
}

// The page saved this before it had trials.
const notebook_without_trials = [
  `{"last_opened":{"stone":"pebble","number":2},"entries":[{"specimen":{"stone":"pebble",`,
  `"number":1},"marks":"#####.###.......#.......#..#....#..#.###.#.#.#..#####...#...#...",`,
  `"hints":1,"find":{"side":4,"spine":[{"x":3,"y":0,"z":0},{"x":2,"y":0,"z":0},`,
  `{"x":1,"y":0,"z":0},{"x":0,"y":0,"z":0},{"x":0,"y":0,"z":1},{"x":0,"y":0,"z":2},`,
  `{"x":0,"y":0,"z":3},{"x":1,"y":0,"z":3},{"x":2,"y":0,"z":3},{"x":3,"y":0,"z":3},`,
  `{"x":3,"y":0,"z":2},{"x":3,"y":1,"z":2},{"x":3,"y":2,"z":2},{"x":3,"y":2,"z":1}],`,
  `"jaw":[{"x":3,"y":1,"z":0},{"x":2,"y":1,"z":0}],"limbs":[[{"x":3,"y":1,"z":2},`,
  `{"x":2,"y":1,"z":2},{"x":1,"y":1,"z":2},{"x":1,"y":2,"z":2},{"x":1,"y":3,"z":2}],`,
  `[{"x":0,"y":0,"z":3},{"x":0,"y":1,"z":3},{"x":0,"y":2,"z":3},{"x":0,"y":3,"z":3}],`,
  `[{"x":0,"y":0,"z":0},{"x":0,"y":1,"z":0},{"x":0,"y":2,"z":0},{"x":0,"y":2,"z":1}]]}},`,
  `{"specimen":{"stone":"pebble","number":2},`,
  `"marks":"....???.????????..##???#???.????..#......#..#...###.????????????","hints":6}]}`,
]

test "a notebook from before trials opens with its fossil, its ink and its counts of hints" {
  set_time_limit(120s)
  tab = open_game()
  tab.store(:local, "notebook", notebook_without_trials.join(""), is_heard: false)
  tab.visit("/")
  wait_for_scan(tab)
  expect shown_marks(tab) == "....???.????????..##???#???.????..#......#..#...###.????????????"
  tab.click("Try an idea")
  expect saved(tab).entry(Specimen { number: 2 }).hints == 6

  tab.click("Cabinet")
  wait(400ms)
  expect tab.texts(css(".exhibit small")) == ["Pebble 1"]
  tab.click(css(".exhibit"))
  wait_for_scan(tab)
  expect tab.is_visible("Pebble 1 solved: 26 bone cubes, 1 hint")
}

// The page saved this before it had Auto rock.
const notebook_without_auto_rock = [
  `{"last_opened":{"stone":"pebble","number":2},"entries":[{"specimen":{"stone":"pebble",`,
  `"number":1},"marks":"#####.###.......#.......#..#....#..#.###.#.#.#..#####...#...#...",`,
  `"hints":0,"find":{"side":4,"spine":[{"x":3,"y":0,"z":0},{"x":2,"y":0,"z":0},`,
  `{"x":1,"y":0,"z":0},{"x":0,"y":0,"z":0},{"x":0,"y":0,"z":1},{"x":0,"y":0,"z":2},`,
  `{"x":0,"y":0,"z":3},{"x":1,"y":0,"z":3},{"x":2,"y":0,"z":3},{"x":3,"y":0,"z":3},`,
  `{"x":3,"y":0,"z":2},{"x":3,"y":1,"z":2},{"x":3,"y":2,"z":2},{"x":3,"y":2,"z":1}],`,
  `"jaw":[{"x":3,"y":1,"z":0},{"x":2,"y":1,"z":0}],"limbs":[[{"x":3,"y":1,"z":2},`,
  `{"x":2,"y":1,"z":2},{"x":1,"y":1,"z":2},{"x":1,"y":2,"z":2},{"x":1,"y":3,"z":2}],`,
  `[{"x":0,"y":0,"z":3},{"x":0,"y":1,"z":3},{"x":0,"y":2,"z":3},{"x":0,"y":3,"z":3}],`,
  `[{"x":0,"y":0,"z":0},{"x":0,"y":1,"z":0},{"x":0,"y":2,"z":0},{"x":0,"y":2,"z":1}]]}},`,
  `{"specimen":{"stone":"pebble","number":2},`,
  `"marks":"???.???.??????????##???#???.???????.?.?..#.?#.??###?????????????","hints":3,`,
  `"trial":[{"cube":1,"is_bone":true},{"cube":0,"is_bone":true},{"cube":2,"is_bone":false}]}]}`,
]

test "an older notebook opens whole with Auto rock off, which is one setting for blocks and tabs" {
  set_time_limit(240s)
  first = open_game()
  first.store(:local, "notebook", notebook_without_auto_rock.join(""), is_heard: false)
  first.visit("/")
  wait_for_scan(first)
  expect spoken(first, "Front 1") == "bBr. ???. ???? ????" and not first.is_checked("Auto rock")
  first.click("Auto rock")
  expect first.stored(:local, "notebook") == notebook_without_auto_rock.join("")

  first.click("Boulder")
  wait_for_scan(first)
  expect first.address() == "/?block=boulder-1" and first.is_checked("Auto rock")
  first.reload()
  wait_for_scan(first)
  second = open_game()
  expect first.is_checked("Auto rock") and second.is_checked("Auto rock")
  second.click("Auto rock")
  wait(200ms)
  expect not first.is_checked("Auto rock") and not second.is_checked("Auto rock")
}

test "a drag goes by Auto rock as another tab has set it by the end, heard or not" {
  set_time_limit(120s)
  tab = open_game()
  click_cells(tab, "Front 2", [(1, 1), (3, 1)])
  for (is_on, is_heard) in [(true, true), (false, true), (true, false), (false, false)] {
    point(tab, "Front 2", (3, 4))
    tab.pointer_down()
    tab.store(:local, "auto_rock", json.encode(is_on), is_heard: is_heard)
    expect spoken(tab, "Front 2") == "#??? ???. #??# ????"
    tab.pointer_up()
    expect spoken(tab, "Front 2")
      == if is_on { "#... .... #..# ...." } else { "#??? ???. #??# ????" }
    expect tab.is_checked("Auto rock") == is_on
    tab.click("Undo")
  }
}

// A trial as it was saved before Auto rock's pencil was told from the player's.
const notebook_without_makers = [
  `{"last_opened":{"stone":"pebble","number":1},"entries":[{"specimen":{"stone":"pebble",`,
  `"number":1},"marks":"?#?#????#??????????????.?????????????????????#???#??????????#???",`,
  `"hints":0,"trial":[{"cube":61,"is_bone":false},{"cube":62,"is_bone":false}]}]}`,
]

test "in an older notebook's trial, all the pencil is the player's" {
  set_time_limit(120s)
  tab = open_game()
  tab.store(:local, "notebook", notebook_without_makers.join(""), is_heard: false)
  tab.visit("/")
  wait_for_scan(tab)
  expect spoken(tab, "Top 4") == "#Rr? ?#?? ???? ????"
  tab.click("Rock")
  click_cell(tab, "Top 4", (1, 2))
  expect spoken(tab, "Top 4") == "#?R? ?#?? ???? ????" and tab.is_enabled("Rule it out")
}
