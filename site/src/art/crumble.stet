// The ending: the rock turns solid, shivers, and falls away from the top down. The picture depends
// only on how many seconds have passed.
import browser
import math { tau }
import vectors { vec3 }
import ../rules/block { Block }
import ./camera { Camera }
import ./canvas { grain }
import ./colors
import ./solids { Point, Solid, cube_solid, tilted_box }
import ./xray { center_of }

pub const solid_at = 0.7
const first_fall_at = 1.3
const last_fall_at = 3.3
pub const bare_at = 4.3

const fall_seconds = 0.9
const chips_in_a_cube = 3
const pieces_of_rubble = 70.0

// Goes smoothly from 0 to 1 between two times.
pub fn ease(seconds: F64, from: F64, to: F64) -> F64 {
  share = ((seconds - from) / (to - from)).clamp(0.0, 1.0)
  share * share * (3.0 - 2.0 * share)
}

pub fn table_height(side: Int) -> F64 { F64(side) / 2.0 + 0.1 }

fn table_radius(side: Int) -> F64 { F64(side) * 0.72 }

pub fn draw_table(pen: CanvasRenderingContext2D, camera: Camera, side: Int, opacity: F64) {
  for (drop, light) in [(0.04, 0.25), (0.0, 0.42)] {
    rim = List.filled_by(64, i => {
      angle = tau * F64(i) / 64.0
      on_table(side, vec3(angle.cos(), 0.0, angle.sin())) + vec3(0.0, drop * F64(side), 0.0)
    })

    pen.fill_style = colors.rock.css(light: light, opacity: opacity)
    camera.outline(pen, rim)
    pen.fill()
  }
}

// `reach` is level, and has a length of 1 at the table's rim.
fn on_table(side: Int, reach: Point) -> Point {
  reach * table_radius(side) + vec3(0.0, table_height(side), 0.0)
}

pub fn rock_solids(block: Block, bone: [Bool], seconds: F64) -> List<Solid> {
  var solids = List<Solid>()
  for cube, is_bone in bone {
    if is_bone { continue }
    home = center_of(block, cube)
    lateness = 0.7 * (home.y / F64(block.side) + 0.5) + 0.3 * grain(cube, 1)
    fallen = (seconds - first_fall_at - lateness * (last_fall_at - first_fall_at)) / fall_seconds
    if fallen <= 0.0 {
      solids.push(standing_rock(cube, home, seconds))
    } else {
      for chip in 0..chips_in_a_cube {
        seed = cube * chips_in_a_cube + chip
        solids.push(falling_chip(block.side, seed, home, min(fallen, 1.0)) else continue)
      }
    }
  }

  solids
}

fn scatter(seed: Int) -> Point {
  vec3(grain(seed, 4) - 0.5, grain(seed, 5) - 0.5, grain(seed, 6) - 0.5)
}

fn standing_rock(cube: Int, home: Point, seconds: F64) -> Solid {
  strain = ease(seconds, solid_at, first_fall_at)
  shiver = scatter(cube) * (0.07 * strain * (seconds * 45.0).sin())
  size = ease(seconds, 0.0, solid_at) - 0.05 * strain
  cube_solid(home + shiver, size, colors.rock.lit(1.3 + 0.35 * grain(cube, 0)))
}

// Most chips wear down to nothing on the way, and a few stay as rubble.
fn falling_chip(side: Int, chip: Int, home: Point, fallen: F64) -> Solid? {
  stays = grain(chip, 11) * F64(side.pow(3) * chips_in_a_cube) < pieces_of_rubble
  if fallen == 1.0 and not stays { return none }

  last_size = if stays { 0.07 + 0.22 * grain(chip, 7).pow(2.0) } else { 0.0 }
  size = 0.55 + (last_size - 0.55) * fallen
  start = home + scatter(chip) * 0.6
  outward = vec3(start.x, 0.0, start.z).normalize_or_zero()
  end = on_table(side, outward * (0.55 + 0.38 * grain(chip, 8))) - vec3(0.0, size / 2.0, 0.0)
  level = start.mix(end, fallen)
  center = vec3(level.x, start.mix(end, fallen * fallen).y, level.z)

  (spin, roll) = (fallen * 9.0 * grain(chip, 9), fallen * 5.0 * grain(chip, 10))
  right = vec3(spin.cos() * roll.cos(), roll.sin(), spin.sin() * roll.cos())
  back = vec3(-spin.sin(), 0.0, spin.cos())
  half = size / 2.0
  color = colors.rock.lit(1.2 + 0.45 * grain(chip, 0))
  tilted_box(center, right * half, back.cross(right) * half, back * half, color)
}
