// The convex shapes that the model is built from. The unit is a cube, and the block's middle is 0.
import vectors { Vec3, vec3 }
import ../rules/grid { Place }
import ./colors { Color }

pub type Point = Vec3<F64>

// The corners go clockwise as seen from outside.
pub data Face { corners: List<Point>, normal: Point }

pub data Solid { center: Point, faces: List<Face>, color: Color, opacity: F64 = 1.0 }

pub fn point_of(side: Int, place: Place) -> Point {
  middle = F64(side - 1) / 2.0
  vec3(F64(place.x) - middle, F64(place.y) - middle, F64(place.z) - middle)
}

// A whole number that grows with the distance, to sort by.
pub fn distance_rank(a: Point, b: Point) -> Int {
  ((a - b).length_squared() * 1000.0).to_int_clamped(0, 1_000_000_000)
}

fn quad(a: Point, b: Point, c: Point, d: Point) -> Face {
  Face { corners: [a, b, c, d], normal: (d - b).cross(c - a).normalize_or_zero() }
}

// `right`, `down` and `back` each reach from the center to the middle of a face.
pub fn tilted_box(center: Point, right: Point, down: Point, back: Point, color: Color) -> Solid {
  var faces = List<Face>()
  for (out, u, v) in [(right, down, back), (down, back, right), (back, right, down)] {
    (near, far) = (center - out, center + out)
    faces.push(quad(near - u - v, near + u - v, near + u + v, near - u + v))
    faces.push(quad(far - u - v, far - u + v, far + u + v, far + u - v))
  }

  Solid { center, faces, color }
}

pub fn box(center: Point, size: Point, color: Color) -> Solid {
  half = size * 0.5
  tilted_box(center, vec3(half.x, 0.0, 0.0), vec3(0.0, half.y, 0.0), vec3(0.0, 0.0, half.z), color)
}

pub fn cube_solid(center: Point, size: F64, color: Color) -> Solid {
  box(center, vec3(size, size, size), color)
}
