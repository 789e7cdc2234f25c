// Sculpts the skeleton that a fossil's cubes stand for.
import math { pi }
import vectors { vec3 }
import ../rules/fossil { Fossil }
import ../rules/grid { cell_at }
import ./bones { Bone, ball, bone_along }
import ./camera { Orbit }
import ./canvas { grain }
import ./skull { skull }
import ./solids { Point, distance_rank, point_of }

// The ribs are between these shares of the way from the neck to the tip of the tail.
const chest_start = 0.1
const chest_end = 0.55

const most_legs = 4

type Vertebra { front: Point, back: Point, belly: Point, share: F64 }

pub fn sculpt(fossil: Fossil) -> List<Bone> {
  spine = fossil.spine.map(place => point_of(fossil.side, place))
  curve = smoothed(spine[1..])

  // Some creatures have horns, and some a sail on their back.
  breed = fossil.spine.sum(place => cell_at(fossil.side, place))
  sail = if grain(breed, 1) < 0.4 { 0.5 } else { 0.0 }
  var bones = skull(spine[1], spine[0], grain(breed, 2) < 0.5)
  for vertebra in vertebrae(spaced(curve, 0.27)) { bones += vertebra.bones(sail) }

  // The limbs nearest the head are legs, and any others are spurs on the tail.
  for index, limb in fossil.limbs.sorted_by(it => fossil.spine.find(it[0]) else 0) {
    var joints = limb.map(place => point_of(fossil.side, place))
    hip = curve.min_by(point => distance_rank(point, joints[0]))
    joints[0] = hip else panic("a spine is never empty")
    if index < most_legs { bones += leg(joints) } else { bones += spur(joints) }
  }

  bones
}

// Looks at the skull from a little ahead of its outer side.
pub fn best_view(fossil: Fossil) -> Orbit {
  (snout, back) = (point_of(fossil.side, fossil.spine[0]), point_of(fossil.side, fossil.spine[1]))
  side = (snout - back).cross(vec3(0.0, 1.0, 0.0))
  eye = side * (if side.dot(back) < 0.0 { -1.0 } else { 1.0 }) + (snout - back) * 0.35
  Orbit { turn: (-eye.x).atan2(-eye.z), tilt: 0.55 }
}

fn smoothed(path: [Point]) -> List<Point> {
  var relaxed: List<Point> = copy path
  for i in 1..path.size - 1 {
    relaxed[i] = path[i].mix(path[i - 1].mix(path[i + 1], 0.5), 0.5)
  }

  rounded(rounded(relaxed))
}

// Cuts each corner off a path.
fn rounded(path: [Point]) -> List<Point> {
  var points: List<Point> = [path[0]]
  for i in 1..path.size {
    points.extend([path[i - 1].mix(path[i], 0.25), path[i - 1].mix(path[i], 0.75)])
  }

  points.push(path[path.size - 1])
  points
}

// Points at even distances along a path.
fn spaced(path: [Point], gap: F64) -> List<Point> {
  var points = List<Point>()
  var ahead = gap
  for i in 1..path.size {
    length = (path[i] - path[i - 1]).length()
    while ahead < length {
      points.push(path[i - 1].mix(path[i], ahead / length))
      ahead += gap
    }

    ahead -= length
  }

  points
}

// The belly turns gradually toward the middle of the block, as a sleeping animal's would.
fn vertebrae(joints: [Point]) -> List<Vertebra> {
  var belly = vec3(0.0, 1.0, 0.0)
  List.filled_by(joints.size - 1, i => {
    (front, back) = (joints[i], joints[i + 1])
    along = (back - front).normalize_or_zero()
    wanted = belly - front.normalize_or_zero() * 0.2
    belly = (wanted - along * wanted.dot(along)).normalize_or_zero()
    Vertebra { front, back, belly, share: F64(i) / F64(joints.size - 1) }
  })
}

fn Vertebra.bones(self, sail: F64) -> List<Bone> {
  is_in_chest = chest_start < @share < chest_end
  swell = if is_in_chest {
    (pi * (@share - chest_start) / (chest_end - chest_start)).sin()
  } else {
    0.0
  }

  radius = 0.03 + 0.105 * (pi * (0.27 + 0.73 * @share)).sin()
  (middle, along) = (@front.mix(@back, 0.5), @back - @front)
  out = along.cross(@belly).normalize_or_zero()
  body = Bone {
    strands: [
      [ball(@front.mix(@back, 0.2), radius), ball(@front.mix(@back, 0.8), radius * 0.85)],
      [
        ball(middle, radius * 0.7),
        ball(middle - @belly * (radius * 2.9 + sail * swell) + along * 0.4, 0.02),
      ],
      [
        ball(middle - out * (radius * 1.7), 0.02),
        ball(middle, radius * 0.6),
        ball(middle + out * (radius * 1.7), 0.02),
      ],
    ],
  }

  if not is_in_chest { return [body] }
  girth = 0.2 + 0.26 * swell
  [body, rib(middle, out * girth, @belly * girth), rib(middle, out * -girth, @belly * girth)]
}

fn rib(root: Point, out: Point, belly: Point) -> Bone {
  bone_along(List.filled_by(6, i => {
    angle = 0.35 + 0.43 * F64(i)
    ball(root + out * angle.sin() + belly * (1.0 - angle.cos()), 0.046 - 0.006 * F64(i))
  }))
}

// A long bone runs between each two joints, and the last step is the foot.
fn leg(joints: [Point]) -> List<Bone> {
  (ankle, tip) = (joints[joints.size - 2], joints[joints.size - 1])
  heel = ankle.mix(tip, 0.65)
  shafts =
    List.filled_by(joints.size - 2, i => long_bone(joints[i], joints[i + 1], 0.085 - 0.01 * F64(i)))
  shafts + [long_bone(ankle, heel, 0.055)] + toes(heel, (tip - ankle).normalize_or_zero())
}

// A spur is drawn in short lengths, since other bones may pass both before and behind it.
fn spur(joints: [Point]) -> List<Bone> {
  points = [joints[0]] + spaced(smoothed(joints), 0.3)
  balls =
    List.filled_by(points.size, i => ball(points[i], 0.11 - 0.1 * F64(i) / F64(points.size - 1)))
  List.filled_by(balls.size - 1, i => bone_along(balls[i..i + 2]))
}

fn long_bone(from: Point, to: Point, radius: F64) -> Bone {
  profile = [(0.08, 1.7), (0.24, 1.0), (0.5, 0.85), (0.76, 0.95), (0.92, 1.55)]
  bone_along(profile.map(((share, swell)) => ball(from.mix(to, share), radius * swell)))
}

fn toes(heel: Point, forward: Point) -> List<Bone> {
  out = forward.cross(vec3(0.2, 1.0, 0.1)).normalize_or_zero()
  sole = out.cross(forward)
  [-1.0, 0.0, 1.0].flat_map(spread => {
    heading = (forward + out * (0.62 * spread)).normalize_or_zero()
    knuckle = heel + heading * 0.36
    claw = bone_along([
      ball(knuckle, 0.05),
      ball(knuckle + heading * 0.18 + sole * 0.03, 0.038),
      ball(knuckle + heading * 0.33 + sole * 0.16, 0.006),
    ])

    [long_bone(heel, knuckle, 0.034), claw]
  })
}
