// A touch in a scroll marks nothing, since a finger can't choose its cube on a page that's moving.
import browser
import ./game

var is_moving = false
var left = 0.0
var top = 0.0

// A pen scrolls the page as a finger does.
pub fn is_touch(event: PointerEvent) -> Bool { event.touch or event.pen }

// Each control that marks cubes has one of these. It's told when a pointer lands, and asked before
// a mark is made, which for a button isn't until the pointer lifts.
pub helper guard() {
  var has_landed_in_scroll = false

  pub fn land() { @has_landed_in_scroll = @is_moving }

  pub fn allows(event: PointerEvent) -> Bool { not (is_touch(event) and @has_landed_in_scroll) }
}

// The browser lets a touch go on if something else scrolls the page under it.
task cancel_scrolled_touch {
  run while @is_moving

  game.cancel_touch()
}

pub fn watch() {
  viewport = window.visual_viewport else return
  window.on_scroll(_ => notice(viewport))

  // A page that's zoomed in is panned without the window's scrolling.
  viewport.on_scroll(_ => notice(viewport))
}

fn notice(viewport: VisualViewport) {
  // At the foot of the page, a mark that shortens the message pulls the page back. That's no reason
  // to refuse the next tap.
  foot = F64(document.document_element.scroll_height) - viewport.height
  is_pulled_back = viewport.page_left == @left
    and viewport.page_top <= @top
    and (viewport.page_top - foot).abs() < 1.0

  @left = viewport.page_left
  @top = viewport.page_top
  if not is_pulled_back { move_until_settled() }
}

action move_until_settled() {
  restart if running

  @is_moving = true

  // The wait has to be under a quarter of a second. It's in two parts since a page that's too busy
  // to run goes on gliding, and only hears of that a moment after the first part is overdue.
  await sleep(150ms)
  await sleep(50ms)
  @is_moving = false
}
