test "each cube is in exactly one slice of each direction" {
  block = Block(each(1..=6))
  axis = each(Axis.top, Axis.front, Axis.left)
  cubes = block.slices.filter(slice => slice.axis == axis).flat_map(slice => slice.cubes)
  expect cubes.sorted() == List.filled_by(block.size(), cube => cube)
}

test "cells touch in a slice just when their cubes touch in the block" {
  block = Block(each(1..=6))
  for slice in block.slices {
    for cell, cube in slice.cubes {
      in_slice = block.flat.neighbors[cell].map(other => slice.cubes[other])
      expect in_slice.sorted()
        == block.solid.neighbors[cube].filter(other => slice.cubes.has(other))
    }
  }
}

test "no slice is a mirror image of what its viewer would see" {
  block = Block(2)
  expect block.slices.map(slice => "{slice.title()}: {slice.cubes.map(cube => "{cube}").join(" ")}")
    == [
      "Top 1: 4 5 0 1",
      "Top 2: 6 7 2 3",
      "Front 1: 0 1 2 3",
      "Front 2: 4 5 6 7",
      "Left 1: 4 0 6 2",
      "Left 2: 5 1 7 3",
    ]
}
