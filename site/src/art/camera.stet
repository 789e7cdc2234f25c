// Looks at the model in perspective, and paints its solids from the farthest to the nearest.
import browser
import math { tau }
import vectors { Vec2, vec2, vec3 }
import ./solids { Point, Solid, distance_rank }

// Both angles are in radians. At 0 and 0 the eye is level with the block, and in front of it.
pub data Orbit { turn: F64 = 0.35, tilt: F64 = 0.5 }

// Goes a share of the way to another orbit, by the shorter way round.
pub fn Orbit.approach(edit self, goal: Orbit, share: F64) {
  laps = (goal.turn - @turn) / tau
  @turn += (laps - laps.round()) * tau * share
  @tilt += (goal.tilt - @tilt) * share
}

pub type Camera {
  pub readonly eye: Point,
  right: Point,
  down: Point,
  ahead: Point,
  lamp: Point,
  focal_length: F64,
  middle: Vec2<F64>,
}

// Fits a ball of this radius into a picture of this size.
pub fn Camera.new(orbit: Orbit, radius: F64, width: F64, height: F64) -> Camera {
  distance = radius * 4.5
  right = vec3(orbit.turn.cos(), 0.0, -orbit.turn.sin())
  level = orbit.tilt.cos()
  ahead = vec3(orbit.turn.sin() * level, orbit.tilt.sin(), orbit.turn.cos() * level)
  down = ahead.cross(right)
  Camera {
    eye: ahead * -distance,
    right,
    down,
    ahead,
    lamp: (right * -0.4 - down * 0.75 - ahead * 0.6).normalize_or_zero(),
    focal_length: min(width, height) / 2.0 / radius * distance,
    middle: vec2(width / 2.0, height * 0.45),
  }
}

// How many pixels a cube's width takes up there.
pub fn Camera.scale_at(self, point: Point) -> F64 { @focal_length / (point - @eye).dot(@ahead) }

pub fn Camera.project(self, point: Point) -> Vec2<F64> {
  sight = point - @eye
  scale = @scale_at(point)
  vec2(@middle.x + sight.dot(@right) * scale, @middle.y + sight.dot(@down) * scale)
}

pub fn Camera.faces(self, point: Point, normal: Point) -> Bool { normal.dot(@eye - point) > 0.0 }

pub fn Camera.light_on(self, normal: Point) -> F64 { 0.68 + 0.36 * normal.dot(@lamp) }

pub fn Camera.outline(self, pen: CanvasRenderingContext2D, corners: [Point]) {
  pen.begin_path()
  for corner in corners {
    at = @project(corner)
    pen.line_to(at.x, at.y)
  }

  pen.close_path()
}

// The points' indexes, in the order in which to paint them.
pub fn Camera.far_to_near(self, points: [Point]) -> List<Int> {
  distances = points.map(point => distance_rank(point, @eye))
  List.filled_by(points.size, i => i).sorted_by(i => -distances[i])
}

pub fn Camera.paint(self, pen: CanvasRenderingContext2D, solids: [Solid]) {
  for index in @far_to_near(solids.map(solid => solid.center)) {
    solid = solids[index]
    for face in solid.faces {
      if not @faces(face.corners[0], face.normal) { continue }
      pen.fill_style = solid.color.css(light: @light_on(face.normal), opacity: solid.opacity)
      @outline(pen, face.corners)
      pen.fill()
    }
  }
}
