// Draws one slice, flat. The pen's unit is a cell.
import browser
import math { tau }
import ../rules/marks { Mark }
import ./canvas { fresh_pen, grain }
import ./colors { Color }

// How the advice singles a cube out. Stranded bone is what the advised cube has to join up.
pub type Accent = plain | advised | stranded | wrong

pub data Tile {
  cube: Int,
  mark: Mark,
  is_pencil: Bool = false,
  is_idea: Bool = false,
  is_revealed: Bool = false,
  is_pointed_at: Bool = false,
  accent: Accent = :plain,
}

fn Tile.ink(self) -> Mark {
  if @is_pencil { :open } else { @mark }
}

pub fn Tile.bone_color(self) -> Color {
  if @accent == :stranded { colors.stranded } else { colors.bone }
}

pub fn Tile.frame_color(self) -> Color? {
  if @is_pointed_at { colors.white } else { @advice_color() }
}

fn Tile.advice_color(self) -> Color? {
  match @accent {
    :advised => colors.hint
    :wrong => colors.mistake
    :plain | :stranded => none
  }
}

pub fn draw_slice(canvas: HTMLCanvasElement, side: Int, tiles: [Tile]) {
  pen = fresh_pen(canvas, F64(side)) else return
  in_each_cell(pen, side, cell => draw_ground(pen, tiles[cell]))
  in_each_cell(pen, side, cell => {
    if tiles[cell].ink() != :bone { return }
    joins_right = cell % side < side - 1 and tiles[cell + 1].ink() == :bone
    pen.fill_style = tiles[cell].bone_color().css()
    joins_below = tiles.get(cell + side)?.ink() == :bone
    draw_bone(pen, joins_right, joins_below)

    // A gap in the middle of four would look like a revealed cube's dot.
    if joins_right and joins_below and tiles[cell + side + 1].ink() == :bone {
      pen.fill_rect(0.5, 0.5, 1, 1)
    }
  })

  in_each_cell(pen, side, cell => draw_signs(pen, tiles[cell]))
}

fn in_each_cell(pen: CanvasRenderingContext2D, side: Int, draw: fn(Int)) {
  for cell in 0..side * side {
    pen.save()
    pen.translate(cell % side, cell / side)
    draw(cell)
    pen.restore()
  }
}

fn draw_ground(pen: CanvasRenderingContext2D, tile: Tile) {
  pen.fill_style = match tile.ink() {
    :open => colors.open.css()
    :rock => colors.rock.css(light: 0.92 + 0.16 * grain(tile.cube, 0))
    :bone => colors.rock.css(light: 0.6)
  }

  pen.begin_path()
  pen.round_rect(0.025, 0.025, 0.95, 0.95, 0.08)
  pen.fill()
  if tile.ink() != :rock { return }

  for speck in 1..=7 {
    pen.fill_style = colors.rock.css(light: if speck % 2 == 0 { 1.25 } else { 0.76 })
    pen.fill_rect(
      0.1 + 0.7 * grain(tile.cube, speck),
      0.1 + 0.75 * grain(tile.cube, -speck),
      0.1,
      0.045,
    )
  }
}

// Neighbors are run together, so that a patch reads as one shape.
fn draw_bone(pen: CanvasRenderingContext2D, joins_right: Bool, joins_below: Bool) {
  pen.begin_path()
  pen.round_rect(0.07, 0.07, 0.86, 0.86, 0.28)
  if joins_right { pen.rect(0.5, 0.22, 1, 0.56) }
  if joins_below { pen.rect(0.22, 0.5, 0.56, 1) }
  pen.fill()
}

// Ink is solid, and pencil is only lines: a hatched outline for bone, and a cross for rock.
fn draw_pencil(pen: CanvasRenderingContext2D, mark: Mark) {
  pen.begin_path()
  if mark == :bone {
    pen.stroke_style = colors.bone.css()
    pen.line_width = 0.07
    pen.round_rect(0.15, 0.15, 0.7, 0.7, 0.22)
    add_lines(pen, [(0.15, 0.58, 0.58, 0.15), (0.22, 0.78, 0.78, 0.22), (0.42, 0.85, 0.85, 0.42)])
  } else {
    pen.stroke_style = colors.rock.css(light: 1.7)
    pen.line_width = 0.1
    add_lines(pen, [(0.25, 0.25, 0.75, 0.75), (0.25, 0.75, 0.75, 0.25)])
  }

  pen.stroke()
}

fn add_lines(pen: CanvasRenderingContext2D, lines: [(F64, F64, F64, F64)]) {
  for (from_x, from_y, to_x, to_y) in lines {
    pen.move_to(from_x, from_y)
    pen.line_to(to_x, to_y)
  }
}

fn draw_flag(pen: CanvasRenderingContext2D) {
  pen.begin_path()
  for (x, y) in [(0.58, 0.48), (0.58, 0.08), (0.9, 0.19), (0.58, 0.3)] { pen.line_to(x, y) }
  stroke_with_edge(pen, colors.pencil)
  pen.fill_style = colors.pencil.css()
  pen.fill()
}

fn draw_signs(pen: CanvasRenderingContext2D, tile: Tile) {
  if tile.is_pencil { draw_pencil(pen, tile.mark) }
  if tile.is_revealed {
    pen.fill_style = colors.dark.css(opacity: 0.7)
    pen.begin_path()
    pen.arc(0.5, 0.5, 0.1, 0, tau)
    pen.fill()
  }

  // The wash keeps the advice in sight while the cursor has the frame.
  if tile.advice_color() is some(color) {
    pen.fill_style = color.css(opacity: 0.35)
    pen.fill_rect(0.07, 0.07, 0.86, 0.86)
  }

  if tile.frame_color() is some(color) { draw_frame(pen, color) }
  if tile.is_idea { draw_flag(pen) }
}

fn draw_frame(pen: CanvasRenderingContext2D, color: Color) {
  pen.begin_path()
  pen.round_rect(0.07, 0.07, 0.86, 0.86, 0.12)
  stroke_with_edge(pen, color)
}

// The dark edge lets a pale line show on bone.
fn stroke_with_edge(pen: CanvasRenderingContext2D, color: Color) {
  for (paint, width) in [(colors.dark, 0.16), (color, 0.08)] {
    pen.stroke_style = paint.css()
    pen.line_width = width
    pen.stroke()
  }
}
