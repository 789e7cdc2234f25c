// What the browser keeps, including saves that are damaged or come from an older page.
import json
import test_tabs { css, wait }
import ../notebook { Entry }
import ../rules/pencil { PencilMark }
import ../specimen { Specimen }
import ./helpers {
  click_cell, click_cells, drag, open_game, painted, saved, shown_marks, solve, spoken,
  wait_for_scan,
}

with test_tabs

test "marks and the count of hints outlast a reload" {
  set_time_limit(120s)
  tab = open_game()
  tab.click("Hint")
  tab.reload()
  wait_for_scan(tab)
  solve(tab)
  tab.reload()
  wait_for_scan(tab)
  expect tab.is_visible("Pebble 1 solved: 26 bone cubes, 1 hint")
  tab.click("Next block")
  wait_for_scan(tab)
  expect tab.is_visible("No. 2") and tab.is_visible("Hint")
}

test "the game can be played when its save is damaged and no more can be stored" {
  set_time_limit(120s)
  tab = open_game()
  tab.store(:local, "notebook", "nonsense")
  tab.reload()
  wait_for_scan(tab)
  tab.set_storage_full(true)
  click_cell(tab, "Front 1", (1, 1))
  click_cell(tab, "Front 1", (1, 3))
  expect painted(tab, "Front 1") == "#### ???? #??? ????"

  for button in ["Next number", "Previous number"] {
    tab.click(button)
    wait_for_scan(tab)
  }

  expect painted(tab, "Front 1") == "#### ???? #??? ????"
}

test "marks that couldn't be stored stay on show, and are saved once there's room" {
  set_time_limit(120s)
  tab = open_game()
  click_cell(tab, "Front 1", (2, 1))
  tab.set_storage_full(true)
  click_cells(tab, "Front 1", [(2, 2), (2, 3)])
  tab.set_storage_full(false)
  click_cell(tab, "Front 1", (2, 4))
  expect saved(tab).entry(Specimen {}).marks.starts_with("?#?#####")
}

test "a damaged trial keeps only the pencil that could have been put there" {
  set_time_limit(120s)
  tab = open_game()
  click_cell(tab, "Front 1", (1, 1))
  var notebook = saved(tab)
  trial = [-1, 0, 1, 5, 64, 4, 5].map(cube => PencilMark { cube, is_bone: false })
  notebook.write(Entry { ..notebook.entry(Specimen {}), trial })
  tab.store(:local, "notebook", json.encode(notebook))
  expect spoken(tab, "Front 1") == "##?# rR?? #??? ????"
}

test "a Boulder can have every cube in pencil" {
  set_time_limit(120s)
  tab = open_game("/?block=boulder-1")
  var notebook = saved(tab)
  trial = List.filled_by(216, cube => PencilMark { cube, is_bone: cube % 3 == 0 })
  notebook.write(Entry { specimen: notebook.last_opened, marks: shown_marks(tab), trial })
  tab.store(:local, "notebook", json.encode(notebook))
  drag(tab, "Front 1", (1, 1), (1, 6))
  expect spoken(tab, "Front 1").starts_with("?R.?rr ")
  tab.click("Keep")
  expect spoken(tab, "Front 1").starts_with("?..?.. ") and not shown_marks(tab)[6..].has('?')
  tab.click("Undo")
  expect spoken(tab, "Front 1").starts_with("?R.?rr ")
}

// The page saved this before it had trials.
const notebook_without_trials = [
  `{"last_opened":{"stone":"pebble","number":2},"entries":[{"specimen":{"stone":"pebble",`,
  `"number":1},"marks":"#####.###.......#.......#..#....#..#.###.#.#.#..#####...#...#...",`,
  `"hints":1,"find":{"side":4,"spine":[{"x":3,"y":0,"z":0},{"x":2,"y":0,"z":0},`,
  `{"x":1,"y":0,"z":0},{"x":0,"y":0,"z":0},{"x":0,"y":0,"z":1},{"x":0,"y":0,"z":2},`,
  `{"x":0,"y":0,"z":3},{"x":1,"y":0,"z":3},{"x":2,"y":0,"z":3},{"x":3,"y":0,"z":3},`,
  `{"x":3,"y":0,"z":2},{"x":3,"y":1,"z":2},{"x":3,"y":2,"z":2},{"x":3,"y":2,"z":1}],`,
  `"jaw":[{"x":3,"y":1,"z":0},{"x":2,"y":1,"z":0}],"limbs":[[{"x":3,"y":1,"z":2},`,
  `{"x":2,"y":1,"z":2},{"x":1,"y":1,"z":2},{"x":1,"y":2,"z":2},{"x":1,"y":3,"z":2}],`,
  `[{"x":0,"y":0,"z":3},{"x":0,"y":1,"z":3},{"x":0,"y":2,"z":3},{"x":0,"y":3,"z":3}],`,
  `[{"x":0,"y":0,"z":0},{"x":0,"y":1,"z":0},{"x":0,"y":2,"z":0},{"x":0,"y":2,"z":1}]]}},`,
  `{"specimen":{"stone":"pebble","number":2},`,
  `"marks":"....???.????????..##???#???.????..#......#..#...###.????????????","hints":6}]}`,
]

test "a notebook from before trials opens with its fossil, its ink and its counts of hints" {
  set_time_limit(120s)
  tab = open_game()
  tab.store(:local, "notebook", notebook_without_trials.join(""), is_heard: false)
  tab.visit("/")
  wait_for_scan(tab)
  expect shown_marks(tab) == "....???.????????..##???#???.????..#......#..#...###.????????????"
  tab.click("Try an idea")
  expect saved(tab).entry(Specimen { number: 2 }).hints == 6

  tab.click("Cabinet")
  wait(400ms)
  expect tab.texts(css(".exhibit small")) == ["Pebble 1"]
  tab.click(css(".exhibit"))
  wait_for_scan(tab)
  expect tab.is_visible("Pebble 1 solved: 26 bone cubes, 1 hint")
}

// The page saved this before it had Auto rock.
const notebook_without_auto_rock = [
  `{"last_opened":{"stone":"pebble","number":2},"entries":[{"specimen":{"stone":"pebble",`,
  `"number":1},"marks":"#####.###.......#.......#..#....#..#.###.#.#.#..#####...#...#...",`,
  `"hints":0,"find":{"side":4,"spine":[{"x":3,"y":0,"z":0},{"x":2,"y":0,"z":0},`,
  `{"x":1,"y":0,"z":0},{"x":0,"y":0,"z":0},{"x":0,"y":0,"z":1},{"x":0,"y":0,"z":2},`,
  `{"x":0,"y":0,"z":3},{"x":1,"y":0,"z":3},{"x":2,"y":0,"z":3},{"x":3,"y":0,"z":3},`,
  `{"x":3,"y":0,"z":2},{"x":3,"y":1,"z":2},{"x":3,"y":2,"z":2},{"x":3,"y":2,"z":1}],`,
  `"jaw":[{"x":3,"y":1,"z":0},{"x":2,"y":1,"z":0}],"limbs":[[{"x":3,"y":1,"z":2},`,
  `{"x":2,"y":1,"z":2},{"x":1,"y":1,"z":2},{"x":1,"y":2,"z":2},{"x":1,"y":3,"z":2}],`,
  `[{"x":0,"y":0,"z":3},{"x":0,"y":1,"z":3},{"x":0,"y":2,"z":3},{"x":0,"y":3,"z":3}],`,
  `[{"x":0,"y":0,"z":0},{"x":0,"y":1,"z":0},{"x":0,"y":2,"z":0},{"x":0,"y":2,"z":1}]]}},`,
  `{"specimen":{"stone":"pebble","number":2},`,
  `"marks":"???.???.??????????##???#???.???????.?.?..#.?#.??###?????????????","hints":3,`,
  `"trial":[{"cube":1,"is_bone":true},{"cube":0,"is_bone":true},{"cube":2,"is_bone":false}]}]}`,
]

test "an older notebook opens whole with Auto rock off, which is one setting for blocks and tabs" {
  set_time_limit(240s)
  first = open_game()
  first.store(:local, "notebook", notebook_without_auto_rock.join(""), is_heard: false)
  first.visit("/")
  wait_for_scan(first)
  expect spoken(first, "Front 1") == "bBr. ???. ???? ????" and not first.is_checked("Auto rock")
  first.click("Auto rock")
  expect first.stored(:local, "notebook") == notebook_without_auto_rock.join("")

  first.click("Boulder")
  wait_for_scan(first)
  expect first.address() == "/?block=boulder-1" and first.is_checked("Auto rock")
  first.reload()
  wait_for_scan(first)
  second = open_game()
  expect first.is_checked("Auto rock") and second.is_checked("Auto rock")
  second.click("Auto rock")
  wait(200ms)
  expect not first.is_checked("Auto rock") and not second.is_checked("Auto rock")
}

// A trial as it was saved before Auto rock's pencil was told from the player's.
const notebook_without_makers = [
  `{"last_opened":{"stone":"pebble","number":1},"entries":[{"specimen":{"stone":"pebble",`,
  `"number":1},"marks":"?#?#????#??????????????.?????????????????????#???#??????????#???",`,
  `"hints":0,"trial":[{"cube":61,"is_bone":false},{"cube":62,"is_bone":false}]}]}`,
]

test "in an older notebook's trial, all the pencil is the player's" {
  set_time_limit(120s)
  tab = open_game()
  tab.store(:local, "notebook", notebook_without_makers.join(""), is_heard: false)
  tab.visit("/")
  wait_for_scan(tab)
  expect spoken(tab, "Top 4") == "#Rr? ?#?? ???? ????"
  tab.click("Rock")
  click_cell(tab, "Top 4", (1, 2))
  expect spoken(tab, "Top 4") == "#?R? ?#?? ???? ????" and tab.is_enabled("Rule it out")
}
