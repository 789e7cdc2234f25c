fn pieces_among(grid: Grid, cells: [Int]) -> List<List<Int>> {
  pieces_of(grid, List.filled_by(grid.size(), cell => cells.has(cell))).map(piece => piece.sorted())
}

test "an empty grid has no pieces" { expect pieces_among(Grid(3, 3), []).is_empty() }

test "cells that meet at a corner are separate" {
  expect pieces_among(Grid(3, 1), [0, 4, 5, 6]) == [[0], [4, 5], [6]]
}

test "a piece doesn't wrap from the end of a row or a layer to the next" {
  expect pieces_among(Grid(3, 3), [2, 3, 8, 9]) == [[2], [3], [8], [9]]
}

test "two cells of one layer can be joined through another" {
  expect pieces_among(Grid(3, 3), [0, 2, 9, 10, 11]) == [[0, 2, 9, 10, 11]]
}
