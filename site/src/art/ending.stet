// Puts together the picture of a finished dig.
import browser
import ../rules/puzzle { Puzzle }
import ./camera { Camera }
import ./crumble { bare_at, draw_table, ease, rock_solids, solid_at }
import ./flat { Tile }
import ./xray { bone_solids }

pub const ending_seconds = bare_at

pub fn draw_ending(
  pen: CanvasRenderingContext2D,
  camera: Camera,
  puzzle: Puzzle,
  tiles: [Tile],
  seconds: F64,
) {
  block = puzzle.scan.block
  draw_table(pen, camera, block.side, ease(seconds, 0.0, solid_at))
  camera.paint(pen, rock_solids(block, puzzle.bone, seconds) + bone_solids(block, tiles, 1.0))
}
