// The turning model of the block.
import browser
import icons { Icon }
import extra/gestures
import ../art/camera { Camera, Orbit }
import ../art/canvas { fresh_pen }
import ../art/ending { draw_ending, ending_seconds }
import ../art/skeleton { best_view }
import ../art/xray { draw_xray }
import ../display
import ../game

const radians_a_second = 0.22
const radians_a_pixel = 0.009

var orbit = Orbit {}
var is_turning = not prefers_stillness()

fn prefers_stillness() -> Bool { Window.matches_media("(prefers-reduced-motion: reduce)") }

pub view Model() {
  var pointers = gestures.Pointers.new()

  // In a small window the model may have been scrolled away, and the ending would be missed.
  task show_ending {
    run while game.is_finished

    Window.scroll_into_view("model")
  }

  fn animate(canvas: HTMLCanvasElement) {
    var last_frame = await Window.next_frame()
    var since_finish = 0.0
    loop {
      draw(canvas, if prefers_stillness() { ending_seconds } else { since_finish })
      now = await Window.next_frame()

      // A hidden tab gets no frames, so the gap is limited.
      seconds = min(now - last_frame, 250.0) / 1000.0
      last_frame = now
      since_finish = if game.is_finished { since_finish + seconds } else { 0.0 }
      if @is_turning and @pointers.count() == 0 { drift(seconds, since_finish) }
    }
  }

  <div class="model" class.finished={game.is_finished}>
    <canvas
      id="model"
      role="img"
      tabindex="0"
      aria-label="A model of the block. Drag it or use the arrow keys to turn it."
      on.mount={await animate(element)}
      on.pointerdown={@pointers.press(event)}
      on.pointermove={if @pointers.move(event) is some(motion) { turn_by(motion.dx, motion.dy) }}
      on.pointerup={@pointers.lift(event)}
      on.pointercancel={@pointers.cancel(event)}
      on.keydown.left.prevent={turn_by(-20.0, 0.0)}
      on.keydown.right.prevent={turn_by(20.0, 0.0)}
      on.keydown.up.prevent={turn_by(0.0, -20.0)}
      on.keydown.down.prevent={turn_by(0.0, 20.0)}
    ></canvas>
    label = if @is_turning { "Stop turning" } else { "Keep turning" }
    <button
      class="ghost icon"
      aria-label={label}
      data-tip={label}
      on.click={@is_turning = not @is_turning}
    >
      <Icon name={if @is_turning { icons.pause } else { icons.play }}/>
    </button>
  </div>
}

// While the rock crumbles, the model swings round to show off the skull.
fn drift(seconds: F64, since_finish: F64) {
  if 0.0 < since_finish < ending_seconds and game.dig is some(dig) {
    @orbit.approach(best_view(dig.puzzle.fossil), seconds * since_finish * 0.3)
  } else {
    @orbit.turn += radians_a_second * seconds
  }
}

fn turn_by(across: F64, down: F64) {
  @orbit.turn += across * radians_a_pixel
  @orbit.tilt = (@orbit.tilt + down * radians_a_pixel).clamp(0.0, 1.5)
}

fn draw(canvas: HTMLCanvasElement, since_finish: F64) {
  dig = game.dig else return
  block = dig.puzzle.scan.block
  (width, height) = (F64(canvas.client_width), F64(canvas.client_height))
  pen = fresh_pen(canvas, width) else return
  camera = Camera(@orbit, F64(block.side) * 0.9, width, height)
  if game.is_finished {
    draw_ending(pen, camera, dig.puzzle, display.tiles, display.sculpture, since_finish)
  } else {
    draw_xray(pen, camera, block, display.tiles, display.lit_slice)
  }
}
