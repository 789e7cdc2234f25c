import json
import random
import test_tabs { BrowserTab, css, wait }
import ../tests/helpers { click_cell, open_game, solve, wait_for_scan }
import ../notebook { Entry, Notebook }
import ../rules/fossil { grow }
import ../rules/grid { Place }

with test_tabs

fn shows_bone(tab: BrowserTab, portrait: Str) -> Bool {
  List
    .filled_by(20, i => tab.color_at(portrait, 50.0 + 8.0 * F64(i), 100.0))
    .any(color => color.r > 160)
}

test "a block that's only begun isn't in the cabinet" {
  set_time_limit(120s)
  tab = open_game()
  click_cell(tab, "Front 1", (1, 1))
  tab.click("Cabinet")
  expect tab.has_text(css("dialog"), "The shelves are bare.") and tab.count(css(".exhibit")) == 0
}

test "a fossil stays in the cabinet while it's dug again, and leads back to its block" {
  set_time_limit(120s)
  tab = open_game()
  solve(tab)
  names = tab.texts(css(".plaque h2"))
  tab.click("Dig it again")
  tab.click("Next number")
  tab.click("Cabinet")
  wait(400ms)
  expect tab.texts(css(".exhibit i")) == names and tab.texts(css(".exhibit small")) == ["Pebble 1"]
  expect shows_bone(tab, css(".exhibit canvas"))

  tab.click(css(".exhibit"))
  wait_for_scan(tab)
  expect tab.is_visible("No. 1") and tab.count(css("dialog")) == 0
}

test "the cabinet opens when a saved fossil has lost its spine" {
  set_time_limit(120s)
  tab = open_game()
  entry = `{"specimen": {"number": 2}, "find": {"side": 4, "spine": [], "jaw": []}}`
  tab.store(:local, "notebook", "\{\"entries\": [{entry}]}")
  tab.click("Cabinet")
  wait(400ms)
  expect tab.texts(css(".exhibit small")) == ["Pebble 2"]
}

// Each way to cut one of a fossil's parts short, move one of its cubes away, or heap it in one
// cube.
fn damaged(fossil: Fossil) -> List<Fossil> {
  parts = [fossil.spine, fossil.jaw] + fossil.limbs
  var fossils = List<Fossil>()
  for index, part in parts {
    var versions: List<List<Place>> = [part.map(_ => part[0])]
    for at in 0..part.size {
      var moved = copy part
      moved[at].x = 1_000_000_000
      versions.push(part[..at])
      versions.push(moved)
    }

    for version in versions {
      var changed = copy parts
      changed[index] = version
      fossils.push(Fossil { ..fossil, spine: changed[0], jaw: changed[1], limbs: changed[2..] })
    }
  }

  fossils
}

test "however saved fossils are damaged, each keeps its place and a sound one is still drawn" {
  set_time_limit(120s)
  var rng = random.new(1)
  sound = grow(4, edit rng)
  var notebook = Notebook {}
  for i, find in [sound] + damaged(sound) {
    notebook.write(Entry { specimen: Specimen { number: i + 1 }, find })
  }

  tab = open_game()
  tab.store(:local, "notebook", json.encode(notebook))
  tab.click("Cabinet")
  wait(400ms)
  expect tab.count(css(".exhibit")) == notebook.entries.size
  expect shows_bone(tab, css(".exhibit:first-child canvas"))
}
