import math { pi }
import ../rules/block { Block }
import ../rules/grid { place_of }
import ./colors
import ./solids { cube_solid, point_of }

test "from its own viewpoint, a slice lies in the model just as it's drawn flat" {
  for slice in Block(3).slices {
    orbit = match slice.axis {
      :top => Orbit { turn: 0.0, tilt: pi / 2.0 }
      :front => Orbit { turn: 0.0, tilt: 0.0 }
      :left => Orbit { turn: pi / 2.0, tilt: 0.0 }
    }

    seen = slice.cubes.map(
      cube => Camera(orbit, 3.0, 100.0, 100.0).project(point_of(3, place_of(3, cube)))
    )
    expect seen[1].x > seen[0].x + 10.0 and seen[3].y > seen[0].y + 10.0
  }
}

test "the model starts with its left, top and front toward the eye" {
  camera = Camera(Orbit {}, 3.0, 100.0, 100.0)
  faces = cube_solid(vec3(0.0, 0.0, 0.0), 2.0, colors.bone).faces
  seen = faces.filter(face => camera.faces(face.corners[0], face.normal))
  expect seen.map(face => face.corners[0].mix(face.corners[2], 0.5))
    == [vec3(-1.0, 0.0, 0.0), vec3(0.0, -1.0, 0.0), vec3(0.0, 0.0, -1.0)]
}
