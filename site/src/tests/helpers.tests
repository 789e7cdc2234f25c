// Steps and questions that the page's tests share. They mostly play Pebble 1. A slice goes by its
// title on the page, such as "Front 2".
import json
import test_tabs { BrowserTab, TestColor, becomes_true, css, open_blank_tab, wait }
import ../notebook { Notebook }

// A row and a column of a slice as it's shown, counting from 1.
pub type Cell = (Int, Int)

pub fn open_game(
  address: Str = "/",
  has_touch_screen: Bool = false,
  window: (Int, Int)? = none,
) -> BrowserTab {
  tab = open_blank_tab()
  if has_touch_screen { tab.add_touch_screen() }
  if window is some((width, height)) { tab.resize(width, height) }
  tab.visit(address)
  tab.set_frame_rate(5)
  wait_for_scan(tab)
  tab
}

pub fn wait_for_scan(tab: BrowserTab) {
  expect becomes_true(30s, () => tab.is_visible(canvas("Top 1")))
}

pub fn in_card(slice: Str, selector: Str) -> Text { css(".slice[aria-label='{slice}'] {selector}") }

pub fn canvas(slice: Str) -> Text { in_card(slice, "canvas") }

pub fn all_slices(tab: BrowserTab) -> List<Text> { tab.texts(css(".slice h3")) }

// There are as many slices in each of the three directions as the block is wide.
fn side_of(tab: BrowserTab) -> Int { tab.count(css(".slice")) / 3 }

// The color at one spot in each cell of a slice's picture, in reading order. The spot is given in
// cells, across and down from a cell's top left corner.
fn colors_at(tab: BrowserTab, picture: Str, side: Int, spot: (F64, F64)) -> List<TestColor> {
  size = tab.bounding_box(picture).width / F64(side)
  List.filled_by(side * side, cell => {
    (x, y) = (F64(cell % side) + spot.0, F64(cell / side) + spot.1)
    tab.color_at(picture, x * size, y * size)
  })
}

// This misses a revealed cube's dot, and is inside any frame.
const beside_the_dot = (0.3, 0.5)

// Reads a slice's marks from its pixels, as rows such as "?#.?".
pub fn painted(tab: BrowserTab, slice: Str) -> Text { painted_on(tab, canvas(slice), side_of(tab)) }

pub fn painted_on(tab: BrowserTab, picture: Str, side: Int) -> Text {
  colors_at(tab, picture, side, beside_the_dot)
    .map(color => if color.r > 200 { "#" } else if color.r > color.b { "." } else { "?" })
    .chunks(side)
    .map(row => row.join(""))
    .join(" ")
}

// The cells of a slice that have a wanted color at this spot.
pub fn cells_where(
  tab: BrowserTab,
  slice: Str,
  spot: (F64, F64),
  is_wanted: fn(TestColor) -> Bool,
) -> List<Cell> {
  side = side_of(tab)
  colors = colors_at(tab, canvas(slice), side, spot)
  List
    .filled_by(colors.size, at => at)
    .filter(at => is_wanted(colors[at]))
    .map(at => (at / side + 1, at % side + 1))
}

// This is the middle of a frame's left side, which `draw_frame` puts 0.07 in from the cell's edge.
const on_the_frame = (0.07, 0.5)

// Advice frames cubes in gold or red.
pub fn framed_by_advice(tab: BrowserTab, slice: Str) -> List<Cell> {
  cells_where(tab, slice, on_the_frame, color => color.r > 200 and color.b < 120)
}

// The cursor's frame is white.
pub fn framed_by_cursor(tab: BrowserTab, slice: Str) -> List<Cell> {
  cells_where(tab, slice, on_the_frame, color => color.b > 240)
}

// All the block's marks, as the notebook writes them. This reads the canvases' labels, which is
// much quicker than reading their pixels.
pub fn shown_marks(tab: BrowserTab) -> Text {
  labels = List.filled_by(side_of(tab), depth => tab.name_of(canvas("Front {depth + 1}"))).join("")
  letters = labels.replace("open", "?").replace("bone", "#").replace("rock", ".")
  letters.replace(",", "").replace(" ", "")
}

// Where a cell of a Pebble's Front slice is in `shown_marks`.
pub fn place_in_marks(front: Int, cell: Cell) -> Int {
  (front - 1) * 16 + (cell.0 - 1) * 4 + cell.1 - 1
}

pub fn cell_size(tab: BrowserTab) -> F64 {
  tab.bounding_box(canvas("Top 1")).width / F64(side_of(tab))
}

// The middle of a cell, in pixels from its canvas's corner.
pub fn middle_of(tab: BrowserTab, cell: Cell) -> (F64, F64) {
  (row, column) = cell
  size = cell_size(tab)
  ((F64(column) - 0.5) * size, (F64(row) - 0.5) * size)
}

pub fn point(tab: BrowserTab, slice: Str, cell: Cell) {
  (x, y) = middle_of(tab, cell)
  tab.point_at(canvas(slice), x, y)
}

pub fn drag(tab: BrowserTab, slice: Str, from: Cell, to: Cell) {
  point(tab, slice, from)
  tab.pointer_down()
  point(tab, slice, to)
  tab.pointer_up()
}

pub fn click_cell(tab: BrowserTab, slice: Str, cell: Cell) { drag(tab, slice, cell, cell) }

pub fn click_cells(tab: BrowserTab, slice: Str, cells: [Cell]) {
  for cell in cells { click_cell(tab, slice, cell) }
}

pub fn message(tab: BrowserTab) -> Text { tab.texts(css(".message p")).join(" ") }

// Marks Pebble 1's bone in the slices from front to back, except for Front 1's first cube.
pub fn mark_all_but_one(tab: BrowserTab) {
  click_cell(tab, "Front 1", (1, 3))
  click_cell(tab, "Front 1", (2, 1))
  drag(tab, "Front 1", (2, 3), (2, 4))
  click_cells(tab, "Front 2", [(1, 1), (3, 1), (3, 4)])
  click_cell(tab, "Front 3", (1, 1))
  drag(tab, "Front 3", (1, 4), (3, 4))
  drag(tab, "Front 3", (2, 2), (2, 3))
  click_cell(tab, "Front 3", (3, 2))
  drag(tab, "Front 4", (1, 1), (1, 4))
  drag(tab, "Front 4", (2, 1), (3, 1))
}

pub fn solve(tab: BrowserTab) {
  mark_all_but_one(tab)
  click_cell(tab, "Front 1", (1, 1))
  expect tab.is_disabled("Next block")
  wait(1s)
}

// A slice's marks as a screen reader gets them. Pencil is "b" or "r", and the idea is in capitals.
pub fn spoken(tab: BrowserTab, slice: Str) -> Text {
  var label = tab.name_of(canvas(slice))
  for (words, letter) in [
    ("pencil bone (the idea)", "B"),
    ("pencil rock (the idea)", "R"),
    ("pencil bone", "b"),
    ("pencil rock", "r"),
    ("open", "?"),
    ("bone", "#"),
    ("rock", "."),
  ] {
    label = label.replace(words, letter)
  }

  label.replace(" ", "").replace(",", " ")
}

// Leaves the second row of Front 1 as pencil bone, ink rock, pencil bone (the idea), pencil rock.
pub fn pencil_a_row(tab: BrowserTab) {
  tab.click("Rock")
  click_cell(tab, "Front 1", (2, 2))
  tab.click("Try an idea")
  tab.click("Bone")
  drag(tab, "Front 1", (2, 4), (2, 1))
  expect spoken(tab, "Front 1") == "?#?# b.bB #??? ????"
  tab.click("Rock")
  click_cell(tab, "Front 1", (2, 4))
  expect spoken(tab, "Front 1") == "?#?# b.Br #??? ????"
}

pub fn start_over(tab: BrowserTab) {
  tab.click("Start over")
  agree_to_start_over(tab)
}

pub fn agree_to_start_over(tab: BrowserTab) { tab.click(css("dialog button", text: "Start over")) }

pub fn saved(tab: BrowserTab) -> Notebook {
  json.decode<Notebook>(tab.stored(:local, "notebook") else panic("opening a block saves"))
}
