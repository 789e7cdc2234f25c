// The block as the scanner shows it: see-through stone, with the marked bone solid inside.
import browser
import vectors { vec3 }
import ../rules/block { Axis, Block, Slice }
import ../rules/grid { place_of }
import ./camera { Camera }
import ./canvas { grain }
import ./colors { Color }
import ./flat { Tile }
import ./solids { Point, Solid, box, cube_solid, point_of }

pub fn center_of(block: Block, cube: Int) -> Point {
  point_of(block.side, place_of(block.side, cube))
}

// `tiles` has one for each cube of the block.
pub fn draw_xray(
  pen: CanvasRenderingContext2D,
  camera: Camera,
  block: Block,
  tiles: [Tile],
  lit_slice: Int?,
) {
  var solids = bone_solids(block, tiles, 1.0) + markers(block, tiles)
  if lit_slice is some(index) { solids += sheet(block, block.slices[index], tiles) }

  draw_far_walls(pen, camera, block.side)
  camera.paint(pen, solids)
  draw_near_walls(pen, camera, block.side)
  draw_label(pen, camera, block.side, :front)
  draw_label(pen, camera, block.side, :left)
}

fn inward(axis: Axis) -> Point {
  match axis {
    :top => vec3(0.0, 1.0, 0.0)
    :front => vec3(0.0, 0.0, 1.0)
    :left => vec3(1.0, 0.0, 0.0)
  }
}

// A box that's `length` along the direction, and `width` the other two ways.
fn slab(center: Point, direction: Point, length: F64, width: F64, color: Color) -> Solid {
  box(center, vec3(width, width, width) + direction * (length - width), color)
}

// Bone is drawn smaller than its cubes, with a link at each shared face, so that one can see past
// it and tell what's joined.
pub fn bone_solids(block: Block, tiles: [Tile], scale: F64) -> List<Solid> {
  size = 0.58 * scale
  var solids = List<Solid>()
  for cube, tile in tiles {
    if tile.mark != :bone { continue }
    center = center_of(block, cube)
    solids.push(penciled_if(tile.is_pencil, cube_solid(center, size, tile.bone_color())))
    for other in block.solid.neighbors[cube] {
      if other < cube or tiles[other].mark != :bone { continue }
      step = center_of(block, other) - center
      link = slab(center + step * 0.5, step, 1.0 - size, size * 0.62, tile.bone_color())
      solids.push(penciled_if(tile.is_pencil or tiles[other].is_pencil, link))
    }
  }

  solids
}

// Pencil bone is blue glass.
fn penciled_if(is_pencil: Bool, take solid: Solid) -> Solid {
  if is_pencil { Solid { ..solid, color: colors.pencil, opacity: 0.55 } } else { solid }
}

// A speck stands for each open cube, and a glass box for one that's picked out.
fn markers(block: Block, tiles: [Tile]) -> List<Solid> {
  var solids = List<Solid>()
  for cube, tile in tiles {
    center = center_of(block, cube)
    if tile.mark == :open {
      solids.push(Solid { ..cube_solid(center, 0.17, colors.speck), opacity: 0.85 })
    }

    if tile.frame_color() is some(color) {
      solids.push(Solid { ..cube_solid(center, 0.74, color), opacity: 0.6 })
    }
  }

  solids
}

fn sheet(block: Block, slice: Slice, tiles: [Tile]) -> List<Solid> {
  slice.cubes.map(cube => {
    (center, color) = (center_of(block, cube), colors.of_axis(slice.axis))
    match tiles[cube].mark {
      :bone => Solid { ..cube_solid(center, 0.6, color), opacity: 0.3 }
      :open => Solid { ..slab(center, inward(slice.axis), 0.03, 0.94, color), opacity: 0.5 }
      :rock => Solid { ..slab(center, inward(slice.axis), 0.03, 0.94, color), opacity: 0.2 }
    }
  })
}

// The far side of the block is banded with strata, one for each layer of cubes.
fn draw_far_walls(pen: CanvasRenderingContext2D, camera: Camera, side: Int) {
  for layer in 0..side {
    center = vec3(0.0, F64(layer) - F64(side - 1) / 2.0, 0.0)
    shade = 0.55 + 0.16 * F64(layer % 2) + 0.12 * grain(layer, 3)
    for face in slab(center, inward(:top), 1.0, F64(side), colors.rock).faces {
      is_outside = face.corners[0].dot(face.normal) > F64(side) / 2.0 - 0.1
      if not is_outside or camera.faces(face.corners[0], face.normal) { continue }
      pen.fill_style = colors.rock.css(light: shade * camera.light_on(face.normal * -1.0))
      camera.outline(pen, face.corners)
      pen.fill()
    }
  }
}

fn draw_near_walls(pen: CanvasRenderingContext2D, camera: Camera, side: Int) {
  pen.line_width = 1
  pen.stroke_style = colors.rock.css(light: 1.9, opacity: 0.4)
  for face in cube_solid(vec3(0.0, 0.0, 0.0), F64(side), colors.rock).faces {
    if not camera.faces(face.corners[0], face.normal) { continue }
    pen.fill_style = colors.rock.css(light: 1.9 * camera.light_on(face.normal), opacity: 0.1)
    camera.outline(pen, face.corners)
    pen.fill()
    pen.stroke()
  }
}

// Names a face along its bottom edge, while it's toward the eye.
fn draw_label(pen: CanvasRenderingContext2D, camera: Camera, side: Int, axis: Axis) {
  half = F64(side) / 2.0
  facing = -inward(axis).dot(camera.eye.normalize_or_zero())
  at = camera.project(inward(:top) * (half * 1.1) - inward(axis) * (half * 1.25))
  pen.font = "600 12px system-ui, sans-serif"
  pen.text_align = :center
  pen.fill_style = colors.of_axis(axis).css(opacity: (facing * 5.0 + 0.8).clamp(0.0, 1.0))
  pen.fill_text(axis.title.upper_ascii(), at.x, at.y + 4.0)
}
