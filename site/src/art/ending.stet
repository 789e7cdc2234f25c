// Puts together the picture of a finished dig.
import browser
import ../rules/fossil { Fossil }
import ../rules/puzzle { Puzzle }
import ./bones { Bone, paint_bones, paint_shadow }
import ./camera { Camera }
import ./canvas { fresh_pen }
import ./crumble { bare_at, draw_table, ease, rock_solids, solid_at, table_height }
import ./flat { Tile }
import ./skeleton { best_view, sculpt }
import ./xray { bone_solids }

pub const ending_seconds = bare_at + 1.4

pub fn draw_ending(
  pen: CanvasRenderingContext2D,
  camera: Camera,
  puzzle: Puzzle,
  tiles: [Tile],
  skeleton: [Bone],
  seconds: F64,
) {
  block = puzzle.scan.block
  draw_table(pen, camera, block.side, ease(seconds, 0.0, solid_at))

  // Once the rock is off, the cubes melt into the skeleton that they stood for.
  melted = ease(seconds, bare_at, ending_seconds)
  var solids = rock_solids(block, puzzle.bone, seconds)
  if melted < 1.0 { solids += bone_solids(block, tiles, 1.0 - melted) }
  if melted > 0.0 {
    paint_shadow(pen, camera, skeleton, table_height(block.side), melted)
  }

  camera.paint(pen, solids)
  if melted > 0.0 { paint_bones(pen, camera, skeleton, melted) }
}

// A still picture of a skeleton, on a square canvas. A damaged one gets no picture.
pub fn draw_portrait(canvas: HTMLCanvasElement, fossil: Fossil) {
  if not fossil.is_intact() { return }
  size = 200.0
  pen = fresh_pen(canvas, size) else return
  camera = Camera(best_view(fossil), F64(fossil.side) * 0.88, size, size)
  bones = sculpt(fossil)
  draw_table(pen, camera, fossil.side, 1.0)
  paint_shadow(pen, camera, bones, table_height(fossil.side), 1.0)
  paint_bones(pen, camera, bones, 1.0)
}
