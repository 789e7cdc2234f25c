// Looks at the model in perspective, and paints its solids from the farthest to the nearest.
import browser
import vectors { Vec2, vec2, vec3 }
import ./solids { Point, Solid }

// Both angles are in radians. At 0 and 0 the eye is level with the block, and in front of it.
pub data Orbit { turn: F64 = 0.35, tilt: F64 = 0.5 }

pub type Camera {
  pub readonly eye: Point,
  right: Point,
  down: Point,
  ahead: Point,
  lamp: Point,
  focal_length: F64,
  middle: Vec2<F64>,
}

// Fits a ball of this radius into a picture of this size.
pub fn Camera.new(orbit: Orbit, radius: F64, width: F64, height: F64) -> Camera {
  distance = radius * 4.5
  right = vec3(orbit.turn.cos(), 0.0, -orbit.turn.sin())
  level = orbit.tilt.cos()
  ahead = vec3(orbit.turn.sin() * level, orbit.tilt.sin(), orbit.turn.cos() * level)
  down = ahead.cross(right)
  Camera {
    eye: ahead * -distance,
    right,
    down,
    ahead,
    lamp: (right * -0.4 - down * 0.75 - ahead * 0.6).normalize_or_zero(),
    focal_length: min(width, height) / 2.0 / radius * distance,
    middle: vec2(width / 2.0, height * 0.47),
  }
}

pub fn Camera.project(self, point: Point) -> Vec2<F64> {
  sight = point - @eye
  scale = @focal_length / sight.dot(@ahead)
  vec2(@middle.x + sight.dot(@right) * scale, @middle.y + sight.dot(@down) * scale)
}

pub fn Camera.faces(self, point: Point, normal: Point) -> Bool { normal.dot(@eye - point) > 0.0 }

pub fn Camera.light_on(self, normal: Point) -> F64 { 0.68 + 0.36 * normal.dot(@lamp) }

pub fn Camera.outline(self, pen: CanvasRenderingContext2D, corners: [Point]) {
  pen.begin_path()
  for corner in corners {
    at = @project(corner)
    pen.line_to(at.x, at.y)
  }

  pen.close_path()
}

pub fn Camera.paint(self, pen: CanvasRenderingContext2D, solids: [Solid]) {
  nearness = solids.map(
    solid => ((solid.center - @eye).length_squared() * -1000.0).to_int_clamped(-1_000_000_000, 0)
  )
  for index in List.filled_by(solids.size, i => i).sorted_by(i => nearness[i]) {
    solid = solids[index]
    for face in solid.faces {
      if not @faces(face.corners[0], face.normal) { continue }
      pen.fill_style = solid.color.css(light: @light_on(face.normal), opacity: solid.opacity)
      @outline(pen, face.corners)
      pen.fill()
    }
  }
}
