// Draws one slice, flat. The pen's unit is a cell.
import browser
import math { tau }
import ../rules/marks { Mark }
import ./canvas { fresh_pen, grain }
import ./colors { Color }

// How the advice singles a cube out. Stranded bone is what the advised cube has to join up.
pub type Accent = plain | advised | stranded | wrong

pub data Tile {
  cube: Int,
  mark: Mark,
  is_pencil: Bool = false,
  is_idea: Bool = false,
  is_revealed: Bool = false,
  is_pointed_at: Bool = false,
  accent: Accent = :plain,
}

pub fn Tile.bone_color(self) -> Color {
  if @accent == :stranded { colors.stranded } else { colors.bone }
}

pub fn Tile.frame_color(self) -> Color? {
  if @is_pointed_at { colors.white } else { @advice_color() }
}

fn Tile.advice_color(self) -> Color? {
  match @accent {
    :advised => colors.hint
    :wrong => colors.mistake
    :plain | :stranded => none
  }
}

pub fn draw_slice(canvas: HTMLCanvasElement, side: Int, tiles: [Tile]) {
  pen = fresh_pen(canvas, F64(side)) else return
  in_each_cell(pen, side, cell => draw_ground(pen, tiles[cell]))
  in_each_cell(pen, side, cell => {
    if tiles[cell].mark != :bone { return }
    joins_right = cell % side < side - 1 and tiles[cell + 1].mark == :bone
    pen.fill_style = tiles[cell].bone_color().css()
    joins_below = tiles.get(cell + side)?.mark == :bone
    draw_bone(pen, joins_right, joins_below)

    // A gap in the middle of four would look like a revealed cube's dot.
    if joins_right and joins_below and tiles[cell + side + 1].mark == :bone {
      pen.fill_rect(0.5, 0.5, 1, 1)
    }
  })

  in_each_cell(pen, side, cell => draw_signs(pen, tiles[cell]))
}

fn in_each_cell(pen: CanvasRenderingContext2D, side: Int, draw: fn(Int)) {
  for cell in 0..side * side {
    pen.save()
    pen.translate(cell % side, cell / side)
    draw(cell)
    pen.restore()
  }
}

fn draw_ground(pen: CanvasRenderingContext2D, tile: Tile) {
  pen.fill_style = match tile.mark {
    :open => colors.open.css()
    :rock => colors.rock.css(light: 0.92 + 0.16 * grain(tile.cube, 0))
    :bone => colors.rock.css(light: 0.6)
  }

  pen.begin_path()
  pen.round_rect(0.025, 0.025, 0.95, 0.95, 0.08)
  pen.fill()
  if tile.mark != :rock { return }

  for speck in 1..=7 {
    pen.fill_style = colors.rock.css(light: if speck % 2 == 0 { 1.25 } else { 0.76 })
    pen.fill_rect(
      0.1 + 0.7 * grain(tile.cube, speck),
      0.1 + 0.75 * grain(tile.cube, -speck),
      0.1,
      0.045,
    )
  }
}

// Neighbors are run together, so that a patch reads as one shape.
fn draw_bone(pen: CanvasRenderingContext2D, joins_right: Bool, joins_below: Bool) {
  pen.begin_path()
  pen.round_rect(0.07, 0.07, 0.86, 0.86, 0.28)
  if joins_right { pen.rect(0.5, 0.22, 1, 0.56) }
  if joins_below { pen.rect(0.22, 0.5, 0.56, 1) }
  pen.fill()
}

fn draw_signs(pen: CanvasRenderingContext2D, tile: Tile) {
  if tile.is_revealed {
    pen.fill_style = colors.ink.css(opacity: 0.7)
    pen.begin_path()
    pen.arc(0.5, 0.5, 0.1, 0, tau)
    pen.fill()
  }

  // The wash keeps the advice in sight while the cursor has the frame.
  if tile.advice_color() is some(color) {
    pen.fill_style = color.css(opacity: 0.35)
    pen.fill_rect(0.07, 0.07, 0.86, 0.86)
  }

  if tile.frame_color() is some(color) { draw_frame(pen, color) }
}

// The dark edge lets a pale frame show on bone.
fn draw_frame(pen: CanvasRenderingContext2D, color: Color) {
  pen.begin_path()
  pen.round_rect(0.07, 0.07, 0.86, 0.86, 0.12)
  for (paint, width) in [(colors.ink, 0.16), (color, 0.08)] {
    pen.stroke_style = paint.css()
    pen.line_width = width
    pen.stroke()
  }
}
