// What every picture needs.
import browser

// Draws a picture when its canvas appears or changes size, and when the browser's graphics restart,
// which wipes it. Call this from the canvas's `on.mount`.
pub fn keep_drawn(canvas: HTMLCanvasElement, draw: later nonblocking fn(HTMLCanvasElement)) {
  ResizeObserver(_ => draw(canvas)).observe(canvas)
  canvas.on_contextrestored(_ => draw(canvas))
}

// Wipes the canvas, and returns a pen for which it's `width` units wide, at the screen's own
// sharpness.
pub fn fresh_pen(canvas: HTMLCanvasElement, width: F64) -> CanvasRenderingContext2D? {
  (across, down) = (device_pixels(canvas.client_width), device_pixels(canvas.client_height))
  if canvas.width != across { canvas.width = across }
  if canvas.height != down { canvas.height = down }

  pen = try canvas.get_context("2d")
  pen.reset_transform()
  pen.clear_rect(0, 0, across, down)
  pen.scale(F64(across) / width, F64(across) / width)
  pen.line_join = :round
  pen
}

fn device_pixels(length: Int) -> Int {
  (F64(length) * window.device_pixel_ratio).round().to_int_clamped(1, 4096)
}

// A number from 0 to 1 that looks random, but is the same on every frame.
pub fn grain(seed: Int, variation: Int) -> F64 {
  scrambled = (F64(seed) * 12.9898 + F64(variation) * 78.233).sin() * 43758.5453
  scrambled - scrambled.floor()
}
