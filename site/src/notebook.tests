// The notebook is shared by all of the browser's tabs.
import test_tabs { BrowserTab }
import ./helpers { canvas, click_cell, open_game, point, shown_marks }

with test_tabs

type Move = click | space | fill | hint

fn make(tab: BrowserTab, move: Move) {
  match move {
    :click => click_cell(tab, 10, 0)
    :space => tab.press_in(canvas(8), "space")
    :fill => tab.click("Fill rock in Top 4")
    :hint => for _ in 0..2 { tab.press("h") }
  }
}

fn saved(tab: BrowserTab) -> Notebook {
  json.decode<Notebook>(tab.stored(:local, "notebook") else panic("opening a block saves"))
}

// Marks a Pebble's first cube as bone, as another tab would.
fn mark_elsewhere(tab: BrowserTab, number: Number, is_heard: Bool) {
  var notebook = saved(tab)
  marks = "#" + notebook.entry(Specimen {}).marks[1..]
  notebook.write(Entry { specimen: Specimen { number }, marks })
  tab.store(:local, "notebook", json.encode(notebook), is_heard: is_heard)
}

test "every move adds to what another tab saved, whether or not this one heard of it" {
  set_time_limit(240s)
  tab = open_game()
  for move in Move.all {
    make(tab, move)
    alone = shown_marks(tab)
    tab.click("Start over")
    for (number, is_heard) in [(1, true), (1, false), (2, true), (2, false)] {
      mark_elsewhere(tab, number, is_heard)
      make(tab, move)
      expected = if number == 1 { "#" + alone[1..] } else { alone }
      expect shown_marks(tab) == expected and saved(tab).entry(Specimen {}).marks == expected
      expect saved(tab).entry(Specimen { number }).marks.starts_with("#") and tab.is_enabled("Undo")
      tab.click("Start over")
    }
  }
}

test "a save for another block changes nothing here, at any point in a drag, Undo or Redo" {
  set_time_limit(240s)
  is_heard = each(true, false)
  tab = open_game()
  click_cell(tab, 4, 15)
  for step, row in ["????", "#???", "####", "####", "????", "####"] {
    mark_elsewhere(tab, 2 + step, is_heard)
    match step {
      0 => point(tab, 4, 4)
      1 => tab.pointer_down()
      2 => point(tab, 4, 7)
      3 => tab.pointer_up()
      4 => tab.click("Undo")
      else => tab.click("Redo")
    }

    expect shown_marks(tab)[..16] == "?#?#{row}#??????#"
  }
}

test "Dig it again spares the marks of a tab that's already digging it again" {
  set_time_limit(240s)
  tab = open_game()
  click_cell(tab, 10, 0)
  (begun, marks) = (json.encode(saved(tab)), shown_marks(tab))
  tab.click("Undo")
  helpers.solve(tab)
  tab.store(:local, "notebook", begun, is_heard: false)
  tab.click("Dig it again")
  expect shown_marks(tab) == marks and saved(tab).entry(Specimen {}).marks == marks
}

test "marks that couldn't be stored stay on show, and are saved once there's room" {
  set_time_limit(120s)
  tab = open_game()
  click_cell(tab, 4, 4)
  tab.set_storage_full(true)
  for cell in [5, 6] { click_cell(tab, 4, cell) }
  tab.set_storage_full(false)
  click_cell(tab, 4, 7)
  expect saved(tab).entry(Specimen {}).marks.starts_with("?#?#####")
}
