// Rounded bones, which are painted as flat shapes in a few shades, like an illustration.
import browser
import math { tau }
import vectors { Vec2, vec2, vec3 }
import ./camera { Camera }
import ./colors
import ./solids { Point }

pub data Ball { center: Point, radius: F64 }

// A bone is the shape that a ball sweeps out along each of its strands.
pub data Bone { strands: List<List<Ball>> }

pub fn ball(center: Point, radius: F64) -> Ball { Ball { center, radius } }

pub fn bone_along(take strand: List<Ball>) -> Bone { Bone { strands: [strand] } }

fn Bone.center(self) -> Point {
  strand = @strands[0]
  strand[0].center.mix(strand[strand.size - 1].center, 0.5)
}

// Each coat is thinner and paler than the one under it, and lies further toward the light.
type Coat { color: Text, thickness: F64, margin: F64 = 0.0 }

const coats = [
  Coat { color: "#33251a", thickness: 1.0, margin: 0.012 },
  Coat { color: "#ab946c", thickness: 1.0 },
  Coat { color: "#dac8a1", thickness: 0.78 },
  Coat { color: colors.bone.css(), thickness: 0.45 },
]

type Disc { center: Vec2<F64>, radius: F64 }

// `growth` scales the bones' thickness, from 0 to 1.
pub fn paint_bones(pen: CanvasRenderingContext2D, camera: Camera, bones: [Bone], growth: F64) {
  for index in camera.far_to_near(bones.map(bone => bone.center())) {
    strands = bones[index].strands.map(strand => strand.map(each_ball => Disc {
      center: camera.project(each_ball.center),
      radius: each_ball.radius * growth * camera.scale_at(each_ball.center),
    }))

    scale = camera.scale_at(bones[index].center()) * growth
    for coat in coats {
      pen.begin_path()
      for discs in strands {
        for i in 1..discs.size {
          sweep(pen, coat.cover(discs[i - 1], scale), coat.cover(discs[i], scale))
        }
      }

      pen.fill_style = coat.color
      pen.fill()
    }
  }
}

// The shadow falls straight down onto a floor at this height.
pub fn paint_shadow(
  pen: CanvasRenderingContext2D,
  camera: Camera,
  bones: [Bone],
  floor: F64,
  darkness: F64,
) {
  pen.begin_path()
  for bone in bones {
    for i, each_ball in bone.strands[0] {
      at = camera.project(vec3(each_ball.center.x, floor, each_ball.center.z))
      if i == 0 { pen.move_to(at.x, at.y) } else { pen.line_to(at.x, at.y) }
    }
  }

  pen.line_cap = :round
  pen.line_width = 0.15 * camera.scale_at(vec3(0.0, floor, 0.0))
  pen.stroke_style = colors.dark.css(opacity: 0.5 * darkness)
  pen.stroke()
}

fn Coat.cover(self, disc: Disc, scale: F64) -> Disc {
  Disc {
    center: disc.center + vec2(-0.4, -0.65) * (disc.radius * (1.0 - @thickness)),
    radius: disc.radius * @thickness + @margin * scale,
  }
}

// Outlines two discs together with the band between them.
fn sweep(pen: CanvasRenderingContext2D, from: Disc, to: Disc) {
  gap = to.center - from.center
  heading = gap.y.atan2(gap.x)
  spread = ((from.radius - to.radius) / max(gap.length(), 0.001)).clamp(-1.0, 1.0).acos()
  start = heading + spread
  pen.move_to(from.center.x + from.radius * start.cos(), from.center.y + from.radius * start.sin())
  pen.arc(from.center.x, from.center.y, from.radius, start, heading - spread + tau)
  pen.arc(to.center.x, to.center.y, to.radius, heading - spread, start)
}
