// One slice's picture, which is marked by a pointer or by the keys.
import browser
import ../art/canvas { keep_drawn }
import ../art/flat { Tile, draw_slice }
import ../cursor
import ../display
import ../game
import ../rules/dig { Dig }
import ../rules/stroke { Spot }
import ../scrolling

const main_button = 0
const right_button = 2

pub view SliceCanvas(dig: Dig, index: Int) {
  var mounted: HTMLCanvasElement? = none
  var cell = 0

  // A finger's own mark can pull the page back, so it goes by where the slice was when it landed.
  var touched_top: F64? = none
  live scroll_guard = scrolling.guard()
  live side = dig.puzzle.scan.block.side
  live cubes = dig.puzzle.scan.block.slices[index].cubes
  live tiles = @cubes.map(cube => display.tiles[cube])

  fn draw(element: HTMLCanvasElement) { draw_slice(element, @side, @tiles) }

  task draw_changes {
    restart on @tiles

    if @mounted is some(element) { draw(element) }
  }

  fn point_at(target: Int) {
    @cell = target
    cursor.point(index, @cubes[target])
  }

  fn follow(event: PointerEvent) -> Spot {
    y = if @touched_top is some(top) { event.client_y - top } else { event.y }
    spot = Spot { x: event.x / event.width * F64(@side), y: y / event.height * F64(@side) }
    if spot.cell(@side) is some(target) { point_at(target) }
    spot
  }

  fn press(event: PointerEvent) {
    if event.button != main_button and event.button != right_button { return }
    @touched_top = if scrolling.is_touch(event) { event.client_y - event.y } else { none }
    spot = follow(event)
    @scroll_guard.land()
    if not @scroll_guard.allows(event) { return }
    uses_other_tool = event.button == right_button or event.shift
    game.begin_drag(event.id, index, spot, uses_other_tool, scrolling.is_touch(event))
  }

  fn step(across: Int, down: Int) {
    column = (@cell % @side + across).clamp(0, @side - 1)
    row = (@cell / @side + down).clamp(0, @side - 1)
    point_at(row * @side + column)
  }

  // The mouse may have taken the frame to another slice, or away altogether.
  fn mark_framed_cube() {
    if cursor.position is some(position) { game.toggle(position.cube) } else { point_at(@cell) }
  }

  <canvas
    role="application"
    tabindex="0"
    aria-label={describe(@side, @tiles)}
    on.mount={
      @mounted = element
      keep_drawn(element, draw)
    }
    on.pointerdown={press(event)}
    on.pointermove={game.move_pointer(event.id, follow(event))}
    on.pointerup={
      @touched_top = none
      game.lift_pointer(event.id)
    }
    on.pointercancel={
      @touched_top = none
      game.cancel_pointer(event.id)
    }
    on.pointerleave={if not event.touch { cursor.leave(index) }}
    on.contextmenu={event.prevent_default()}
    on.focus={point_at(@cell)}
    on.blur={cursor.leave(index)}
    on.keydown.left.prevent={step(-1, 0)}
    on.keydown.right.prevent={step(1, 0)}
    on.keydown.up.prevent={step(0, -1)}
    on.keydown.down.prevent={step(0, 1)}
    on.keydown.space.prevent={if not event.repeat { mark_framed_cube() }}
  ></canvas>
}

fn describe(side: Int, tiles: [Tile]) -> Text {
  tiles.chunks(side).map(row => row.map(tile => name_of(tile)).join(" ")).join(", ")
}

fn name_of(tile: Tile) -> Text {
  if not tile.is_pencil { return tile.mark.name }
  if tile.is_idea { "pencil {tile.mark.name} (the idea)" } else { "pencil {tile.mark.name}" }
}
