// Which cells touch which. The block is a grid, and so is a slice, which is one layer thick.
import json { Json }

// x runs from left to right, y from top to bottom, and z from front to back.
pub data Place { x: Int, y: Int, z: Int }
pub Place is Json

pub fn Place.plus(self, step: Place) -> Place {
  Place { x: @x + step.x, y: @y + step.y, z: @z + step.z }
}

pub fn Place.minus(self, other: Place) -> Place {
  Place { x: @x - other.x, y: @y - other.y, z: @z - other.z }
}

pub fn Place.dot(self, other: Place) -> Int { @x * other.x + @y * other.y + @z * other.z }

pub fn Place.is_inside(self, side: Side) -> Bool {
  0 <= @x < side and 0 <= @y < side and 0 <= @z < side
}

// The step through each of a cube's faces.
pub const steps = [
  Place { x: 1, y: 0, z: 0 },
  Place { x: -1, y: 0, z: 0 },
  Place { x: 0, y: 1, z: 0 },
  Place { x: 0, y: -1, z: 0 },
  Place { x: 0, y: 0, z: 1 },
  Place { x: 0, y: 0, z: -1 },
]

pub type Side = Int where 1 <= it <= 6

// Cells are numbered along x, then y, then z.
pub fn place_of(side: Side, cell: Int) -> Place {
  Place { x: cell % side, y: cell / side % side, z: cell / side / side }
}

pub fn cell_at(side: Side, place: Place) -> Int {
  claim if place.is_inside(side) {
    0 <= result < side * side * side and place_of(side, result) == place
  }

  place.x + side * (place.y + side * place.z)
}

fn share_a_face(a: Place, b: Place) -> Bool {
  (a.x - b.x).abs() + (a.y - b.y).abs() + (a.z - b.z).abs() == 1
}

pub type Grid { pub readonly neighbors: List<List<Int>> }
  claim @neighbors.size <= 6 * 6 * 6
  claim every cell in 0..@neighbors.size {
    every other in @neighbors[cell] { 0 <= other < @neighbors.size and @neighbors[other].has(cell) }
  }

pub fn Grid.new(side: Side, layers: Side) -> Grid {
  claim result.size() == side * side * layers

  // Cells that meet only at an edge or a corner aren't neighbors.
  claim every a in 0..result.size() {
    every b in 0..result.size() {
      result.neighbors[a].has(b) == share_a_face(place_of(side, a), place_of(side, b))
    }
  }

  places = List.filled_by(side * side * layers, cell => place_of(side, cell))
  Grid { neighbors: places.map(place => cells_beside(place, places)) }
}

fn cells_beside(place: Place, places: [Place]) -> List<Int> {
  claim every cell in result { 0 <= cell < places.size }
  claim every cell in 0..places.size { result.has(cell) == share_a_face(place, places[cell]) }

  var cells = List<Int>()
  for cell, other in places {
    if share_a_face(place, other) { cells.push(cell) }
  }

  cells
}

pub fn Grid.size(self) -> Size { @neighbors.size }

pub spec fn Grid.touches(self, cell: Int, other: Int) -> Bool {
  0 <= cell < @size() and @neighbors[cell].has(other)
}
