// The creature's skull, built from struts so that it has real openings for its eyes and nose.
import vectors { vec3 }
import ./bones { Bone, ball }
import ./solids { Point }

// A ball on the skull's right side: how far forward of the back cube's middle it is, how far down,
// how far out to the side, and its radius.
type Knot = (F64, F64, F64, F64)
type Shape = List<List<Knot>>

const crown: Shape = [
  [
    (-0.12, -0.02, 0.0, 0.27), (0.25, -0.2, 0.0, 0.17), (0.8, -0.04, 0.0, 0.11),
    (1.3, 0.12, 0.0, 0.09),
  ],
]

const cheek: Shape = [
  [
    (-0.25, 0.5, 0.36, 0.08), (0.25, 0.42, 0.36, 0.1), (0.8, 0.4, 0.22, 0.12),
    (1.25, 0.38, 0.13, 0.1), (1.4, 0.34, 0.04, 0.09),
  ],
  [
    (-0.25, 0.5, 0.36, 0.07), (-0.26, -0.05, 0.27, 0.08), (0.02, -0.22, 0.27, 0.09),
    (0.36, -0.27, 0.25, 0.11), (0.62, -0.1, 0.15, 0.07), (1.3, 0.1, 0.06, 0.06),
    (1.43, 0.3, 0.03, 0.06),
  ],
  [(0.0, -0.2, 0.28, 0.07), (0.0, 0.12, 0.36, 0.05), (0.1, 0.4, 0.36, 0.07)],
  [(0.44, -0.2, 0.24, 0.07), (0.48, 0.1, 0.29, 0.05), (0.4, 0.4, 0.32, 0.08)],
  [(0.98, 0.05, 0.11, 0.08), (1.02, 0.36, 0.17, 0.13)],
]

const jaw: Shape = [
  [
    (-0.27, 0.6, 0.33, 0.08), (0.05, 0.78, 0.3, 0.15), (0.55, 0.98, 0.21, 0.09),
    (1.1, 1.16, 0.1, 0.085), (1.22, 1.16, 0.02, 0.085),
  ],
]

const horn: Shape = [
  [(0.25, -0.3, 0.24, 0.1), (0.08, -0.55, 0.32, 0.07), (-0.3, -0.72, 0.36, 0.01)],
]

const teeth_in_a_row = 6

fn teeth() -> Shape {
  var rows = Shape()
  for tooth in 0..teeth_in_a_row {
    step = F64(tooth)
    (forward, out, length) = (1.32 - 0.17 * step, 0.08 + 0.04 * step, 0.26 - 0.06 * F64(tooth % 2))
    gum = 1.13 - 0.056 * step
    rows.push([(forward, 0.44, out, 0.05), (forward - 0.03, 0.44 + length, out, 0.006)])
    rows.push([
      (forward - 0.14, gum, out * 0.8, 0.04),
      (forward - 0.1, gum - 0.18, out * 0.8, 0.006),
    ])
  }

  rows
}

// The skull fills the cubes at `back` and `snout`, and the two below them.
pub fn skull(back: Point, snout: Point, has_horns: Bool) -> List<Bone> {
  forward = snout - back
  right = forward.cross(vec3(0.0, 1.0, 0.0))
  var bones: List<Bone> = [placed(crown, back, forward, right)]
  var paired: List<Shape> = [teeth(), cheek, jaw]
  if has_horns { paired.push(horn) }
  for shape in paired {
    for out in [right, right * -1.0] { bones.push(placed(shape, back, forward, out)) }
  }

  bones
}

fn placed(shape: Shape, origin: Point, forward: Point, out: Point) -> Bone {
  Bone {
    strands: shape.map(
      knots => knots.map(
        knot => ball(origin + forward * knot.0 + vec3(0.0, knot.1, 0.0) + out * knot.2, knot.3)
      )
    ),
  }
}
