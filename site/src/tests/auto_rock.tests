// Auto rock: when it fills a slice, and what that does to advice and to a trial.
import test_tabs { BrowserTab, css, role, wait }
import ./helpers {
  Cell, canvas, click_cell, click_cells, framed_by_advice, in_card, message, middle_of, open_game,
  painted, place_in_marks, point, saved, shown_marks, spoken, start_over, wait_for_scan,
}

with test_tabs

fn open_with_auto_rock(address: Str = "/") -> BrowserTab {
  tab = open_game(address)
  tab.click("Auto rock")
  tab
}

fn spoken_at(tab: BrowserTab, slice: Str, cell: Cell) -> u8 {
  spoken(tab, slice).words().list()[cell.0 - 1][cell.1 - 1]
}

fn count_rock(tab: BrowserTab) -> Int { shown_marks(tab).bytes.count(letter => letter == '.') }

test "the move that makes a slice match fills it, in one step that's saved" {
  set_time_limit(120s)
  tab = open_with_auto_rock()
  click_cells(tab, "Front 2", [(1, 1), (3, 1)])
  before = shown_marks(tab)
  expect spoken(tab, "Front 2") == "#??? ???. #??? ????" and count_rock(tab) == 1
  click_cell(tab, "Front 2", (3, 4))
  after = shown_marks(tab)
  expect painted(tab, "Front 2") == "#... .... #..# ...." and count_rock(tab) == 13
  expect tab.count(in_card("Front 2", ".done")) == 1
  expect spoken(tab, "Top 4") == "#??? ?#?? .... ????" and tab.is_visible("Fill rock in Top 4")
  tab.click("Undo")
  expect shown_marks(tab) == before
  tab.click("Redo")
  expect shown_marks(tab) == after
  tab.reload()
  wait_for_scan(tab)
  expect shown_marks(tab) == after
}

test "filled rock that's rubbed out stays out" {
  set_time_limit(120s)
  tab = open_with_auto_rock()
  click_cells(tab, "Front 2", [(1, 1), (3, 1), (3, 4)])
  tab.click("Rock")
  click_cell(tab, "Front 2", (2, 2))
  expect spoken(tab, "Front 2") == "#... .?.. #..# ...." and tab.is_visible("Fill rock in Front 2")
  tab.click("Bone")
  click_cell(tab, "Front 1", (1, 1))
  expect spoken(tab, "Front 1") == "##?# ???? #??? ????"
    and spoken(tab, "Front 2") == "#... .?.. #..# ...."
}

test "nothing is filled while it's off, nor by the switch, Undo, Redo or a reload" {
  set_time_limit(120s)
  tab = open_game()
  click_cells(tab, "Front 2", [(1, 1), (3, 1), (3, 4)])
  marked = shown_marks(tab)
  expect count_rock(tab) == 1 and tab.is_visible("Fill rock in Front 2")
  tab.click("Auto rock")
  expect shown_marks(tab) == marked
  tab.click("Undo")
  expect spoken(tab, "Front 2") == "#??? ???. #??? ????" and tab.is_checked("Auto rock")
  tab.click("Redo")
  expect shown_marks(tab) == marked
  tab.reload()
  wait_for_scan(tab)
  expect shown_marks(tab) == marked and tab.is_checked("Auto rock")
}

test "Start over fills nothing, though it makes Top 4 match again" {
  set_time_limit(120s)
  tab = open_with_auto_rock()
  untouched = shown_marks(tab)
  click_cell(tab, "Top 4", (4, 4))
  start_over(tab)
  expect shown_marks(tab) == untouched
}

test "a wrong match is filled too" {
  set_time_limit(120s)
  tab = open_with_auto_rock()
  click_cells(tab, "Front 2", [(1, 1), (1, 3), (3, 1)])
  expect spoken(tab, "Front 2") == "#.#. .... #... ...."
  tab.click("Hint")
  expect message(tab).starts_with("The 2 marks in red frames are wrong.")
  expect framed_by_advice(tab, "Front 2") == [(1, 3), (3, 4)]
}

test "a drag is judged when it ends, and rubbing out can make a match" {
  set_time_limit(120s)
  tab = open_with_auto_rock()
  click_cells(tab, "Front 4", [(1, 1), (1, 3), (1, 4), (2, 1)])
  point(tab, "Front 4", (3, 1))
  tab.pointer_down()
  expect tab.is_visible("Fill rock in Front 4") and count_rock(tab) == 1
  point(tab, "Front 4", (3, 2))
  tab.pointer_up()
  expect tab.texts(in_card("Front 4", ".tally")) == ["8/7"] and count_rock(tab) == 1
  click_cell(tab, "Front 4", (3, 2))
  expect spoken(tab, "Front 4") == "#### #... #... #..." and count_rock(tab) == 10
}

test "a canceled touch fills nothing, and a lifted one or Space does" {
  set_time_limit(120s)
  tab = open_with_auto_rock()
  click_cells(tab, "Front 2", [(3, 1), (3, 4)])
  (x, y) = middle_of(tab, (1, 1))
  tab.finger_down(canvas("Front 2"), x, y)
  tab.cancel_touch()
  expect spoken(tab, "Front 2") == "???? ???. #??# ????"
  tab.finger_down(canvas("Front 2"), x, y)
  tab.finger_up()
  expect spoken(tab, "Front 2") == "#... .... #..# ...."
  tab.click("Undo")
  tab.press_in(canvas("Front 2"), "space")
  expect spoken(tab, "Front 2") == "#... .... #..# ...."
}

test "one move fills every slice that it makes match" {
  set_time_limit(120s)
  tab = open_with_auto_rock()
  click_cell(tab, "Front 2", (1, 1))
  click_cells(tab, "Top 3", [(1, 1), (2, 2), (2, 4), (3, 1)])
  before = shown_marks(tab)
  expect count_rock(tab) == 1
  click_cell(tab, "Top 3", (3, 4))
  expect spoken(tab, "Top 3") == "#... .#.# #..# #..."
    and spoken(tab, "Front 2") == "#... .... #..# ...."
  expect count_rock(tab) == 21
  tab.click("Undo")
  expect shown_marks(tab) == before
}

test "the switch works by keyboard, says whether it's on, and leaves the shortcuts working" {
  set_time_limit(120s)
  tab = open_game()
  tab.press_in("Try an idea", "tab")
  expect tab.is_focused(role(:switch, "Auto rock")) and not tab.is_checked("Auto rock")
  tab.press("space")
  expect tab.is_checked("Auto rock") and tab.is_disabled("Undo")
  for _ in 0..2 { tab.press("h") }
  expect count_rock(tab) == 15
  tab.press("ctrl+z")
  tab.press("space")
  expect count_rock(tab) == 1 and not tab.is_checked("Auto rock")
}

fn hints_counted(tab: BrowserTab) -> Int {
  notebook = saved(tab)
  notebook.entry(notebook.last_opened).hints
}

test "a gold hint stays on show through a fill, which isn't counted, and Mark bone fills too" {
  set_time_limit(240s)
  tab = open_game()
  for _ in 0..25 { tab.press("h") }
  expect message(tab).starts_with("The 3 gold cubes are bone.")
  tab.click("Auto rock")
  rock = count_rock(tab)
  expect spoken_at(tab, "Front 4", (2, 3)) == '?'
  if each(true, false) {
    click_cell(tab, "Front 4", (1, 4))
    expect message(tab).starts_with("The 2 gold cubes are bone.")
  } else {
    tab.click("Mark bone")
  }

  expect spoken_at(tab, "Front 4", (2, 3)) == '.'
    and count_rock(tab) == rock + 1
    and hints_counted(tab) == 13
}

test "a hint that stays through a fill counts the ways that are left now" {
  set_time_limit(480s)
  (block, presses, slice, cell, reason) = each(
    ("cobble-5", 57, "Left 3", (3, 3), "There's only one way left to fit the patches into Left 3."),
    (
      "pebble-8",
      51,
      "Top 2",
      (1, 1),
      "That's so in each of the 2 ways left to fit the patches into Top 2.",
    ),
    (
      "cobble-1",
      83,
      "Top 3",
      (1, 2),
      "That's so in each of the 3 ways left to fit the patches into Top 3.",
    ),
  )

  tab = open_with_auto_rock("/?block={block}")
  for _ in 0..presses { tab.press("h") }
  click_cell(tab, slice, cell)
  expect message(tab).ends_with(" bone. {reason}") and hints_counted(tab) == (presses + 1) / 2
  if block == "cobble-5" {
    expect message(tab) == "The gold cube is bone. {reason}"
      and framed_by_advice(tab, slice) == [(1, 1)]
  }
}

test "red frames shrink as they're rubbed out by hand, but go when that brings a fill" {
  set_time_limit(120s)
  tab = open_game()
  click_cells(tab, "Front 2", [(1, 1), (1, 3), (2, 2), (3, 1), (3, 3)])
  for control in ["Auto rock", "Hint"] { tab.click(control) }
  click_cell(tab, "Front 2", (2, 2))
  expect framed_by_advice(tab, "Front 2") == [(1, 3), (3, 3)]

  // This fills a cube that's really bone, so one red frame would no longer be all the mistakes.
  click_cell(tab, "Front 2", (3, 3))
  expect spoken(tab, "Front 2") == "#.#. .... #... ...."
    and framed_by_advice(tab, "Front 2").is_empty()
  tab.click("Hint")
  expect framed_by_advice(tab, "Front 2") == [(1, 3), (3, 4)]
}

test "Rub out fills a slice that it leaves matching" {
  set_time_limit(120s)
  tab = open_with_auto_rock()
  click_cell(tab, "Top 4", (4, 4))
  for button in ["Hint", "Rub out"] { tab.click(button) }
  expect spoken(tab, "Top 4") == "#... .#.. .... ...." and tab.is_visible("Hint")
}

test "in a trial the fill is in pencil, after the idea, and is dropped or kept with it" {
  set_time_limit(120s)
  tab = open_with_auto_rock()
  click_cells(tab, "Front 2", [(1, 1), (3, 1)])
  inked = shown_marks(tab)
  tab.press("t")
  click_cell(tab, "Front 2", (3, 4))
  expect spoken(tab, "Front 2") == "#rrr rrr. #rrB rrrr"
  tab.click("Drop")
  expect shown_marks(tab) == inked
  for button in ["Undo", "Rock"] { tab.click(button) }
  click_cell(tab, "Front 2", (2, 2))
  tab.click("Keep")
  expect spoken(tab, "Front 2") == "#... .?.. #..# ...."
}

test "when ending a trial makes a slice match, Rule it out fills it and Drop doesn't" {
  set_time_limit(120s)
  tab = open_with_auto_rock()
  untouched = shown_marks(tab)
  for key in ["h", "t"] { tab.press(key) }
  click_cell(tab, "Top 4", (1, 4))
  tab.click("Drop")
  expect shown_marks(tab) == untouched and tab.is_visible("Mark rock")

  // This fill inks all the gold cubes, which uses the hint up.
  for button in ["Undo", "Rule it out"] { tab.click(button) }
  expect spoken(tab, "Top 4") == "#... .#.. .... ...." and tab.is_visible("Hint")
  tab.click("Undo")
  expect spoken(tab, "Top 4") == "#??B ?#?? ???? ????"
}

test "in a trial a hint's fill spares the pencil, and leaves the same ink whatever was penciled" {
  set_time_limit(120s)
  tab = open_with_auto_rock()
  untouched = shown_marks(tab)
  click_cell(tab, "Top 4", (4, 4))
  for key in ["t", "r"] { tab.press(key) }
  has_pencil = each(false, true)
  if has_pencil { click_cell(tab, "Top 4", (1, 4)) }
  for button in ["Hint", "Rub out"] { tab.click(button) }
  expect spoken(tab, "Top 4")
    == if has_pencil { "#rrR r#rr rrrr rrrr" } else { "#rrr r#rr rrrr rrrr" }
  tab.click("Drop")
  expect shown_marks(tab) == untouched
}

fn count_flags(tab: BrowserTab) -> Int { tab.count(css(`.slice canvas[aria-label*="the idea"]`)) }

test "the flag skips a fill for the player's own guess, through Undo, a reload and a second tab" {
  set_time_limit(240s)
  first = open_with_auto_rock()
  untouched = shown_marks(first)
  first.press("t")
  click_cells(first, "Top 4", [(4, 4), (4, 4)])
  expect spoken(first, "Top 4") == "#rrr r#rr rrrr rrrr" and count_flags(first) == 0
  expect first.is_disabled("Rule it out") and first.is_enabled("Keep") and first.is_enabled("Drop")
  click_cell(first, "Front 1", (2, 2))
  expect spoken(first, "Front 1") == "?#?# ?B?? #??? rrrr" and count_flags(first) == 3
  first.click("Undo")
  expect count_flags(first) == 0 and first.is_disabled("Rule it out")
  first.click("Redo")
  expect spoken(first, "Front 1") == "?#?# ?B?? #??? rrrr"
  first.reload()
  wait_for_scan(first)
  second = open_game()
  for tab in [first, second] { expect spoken(tab, "Front 1") == "?#?# ?B?? #??? rrrr" }

  second.click("Rule it out")
  wait(200ms)
  idea = place_in_marks(1, (2, 2))
  for tab in [first, second] {
    expect shown_marks(tab) == "{untouched[..idea]}.{untouched[idea + 1..]}"
  }
}

test "a fill that follows a hint in a trial has no flag, and Keep inks it" {
  set_time_limit(240s)
  tab = open_game()
  for _ in 0..25 { tab.press("h") }
  tab.click("Auto rock")
  for key in ["t", "h"] { tab.press(key) }
  expect spoken_at(tab, "Front 4", (2, 3)) == 'r'
    and count_flags(tab) == 0
    and tab.is_disabled("Rule it out")
  tab.click("Keep")
  expect spoken_at(tab, "Front 4", (2, 3)) == '.' and tab.is_visible("Try an idea")
}

test "the flag passes among the player's marks, and to a filled cube only once it's changed" {
  set_time_limit(120s)
  tab = open_with_auto_rock()
  tab.press("t")
  click_cells(tab, "Front 2", [(1, 1), (1, 3), (3, 1)])
  expect spoken(tab, "Front 2") == "Brbr rrr. brrr rrrr"
  click_cell(tab, "Front 2", (1, 1))
  expect spoken(tab, "Front 2") == "?rBr rrr. brrr rrrr"
  click_cells(tab, "Front 2", [(1, 3), (3, 1)])
  expect spoken(tab, "Front 2") == "?r?r rrr. ?rrr rrrr" and count_flags(tab) == 0
  click_cell(tab, "Front 2", (3, 4))
  expect spoken(tab, "Front 2") == "?r?r rrr. ?rrB rrrr"
  for button in ["Drop", "Try an idea", "Fill rock in Top 4"] { tab.click(button) }
  expect spoken(tab, "Top 4") == "#Rrr r#rr rrrr rrrr"
}

test "undoing Keep brings back the idea, and which of the pencil was Auto rock's" {
  set_time_limit(120s)
  tab = open_with_auto_rock()
  tab.press("t")
  guesses = [(1, 1), (3, 1), (3, 4)]
  click_cells(tab, "Front 2", guesses)
  expect spoken(tab, "Front 2") == "Brrr rrr. brrb rrrr"
  for button in ["Keep", "Undo"] { tab.click(button) }
  expect spoken(tab, "Front 2") == "Brrr rrr. brrb rrrr" and tab.is_visible("In pencil")
  click_cells(tab, "Front 2", guesses)
  expect spoken(tab, "Front 2") == "?rrr rrr. ?rr? rrrr" and count_flags(tab) == 0
  expect tab.is_disabled("Rule it out") and tab.is_enabled("Keep")
}

test "hints and Auto rock dig out a Boulder, and leave no slice that a move matched to fill" {
  set_time_limit(240s)
  tab = open_with_auto_rock("/?block=boulder-1")
  tab.click("Stop turning")

  // One slice matches from the start.
  tab.click(css(".slice button"))
  var hints = 0
  while tab.is_visible("Hint") and hints < 216 {
    expect tab.count(css(".slice button")) == 0
    tab.press("h")
    expect message(tab).contains("gold cube")
    tab.press("h")
    hints += 1
  }

  expect tab.has_text(css(".plaque"), "bone cubes, {hints} hints")
}
