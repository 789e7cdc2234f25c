// Splits the filled cells of a grid into pieces that are joined face to face. The patches of a
// slice and the body of the fossil are both found this way.
import ./grid { Grid }

// The cells hang together, since each one after the first touches an earlier one.
pub spec fn is_joined(grid: Grid, cells: [Int]) -> Bool {
  every later in 1..cells.size {
    any earlier in 0..later { grid.touches(cells[earlier], cells[later]) }
  }
}

// The cells are all filled, and no other filled cell touches them.
pub spec fn is_whole(grid: Grid, filled: [Bool], cells: [Int]) -> Bool {
  every cell in cells {
    0 <= cell < grid.size() and filled[cell] and every other in grid.neighbors[cell] {
      if filled[other] { cells.has(other) }
    }
  }
}

pub spec fn has_no_repeats(cells: [Int]) -> Bool {
  every later in 0..cells.size {
    every earlier in 0..later { cells[earlier] != cells[later] }
  }
}

pub spec fn is_piece(grid: Grid, filled: [Bool], cells: [Int]) -> Bool {
  cells.size > 0
    and has_no_repeats(cells)
    and is_joined(grid, cells)
    and is_whole(grid, filled, cells)
}

pub spec fn are_apart(pieces: [List<Int>]) -> Bool {
  every later in 0..pieces.size {
    every earlier in 0..later {
      every cell in pieces[earlier] { not pieces[later].has(cell) }
    }
  }
}

// Each filled cell is in exactly one of the pieces.
pub spec fn are_pieces(grid: Grid, filled: [Bool], pieces: [List<Int>]) -> Bool {
  filled.size == grid.size()
    and are_apart(pieces)
    and every piece in pieces { is_piece(grid, filled, piece) }
    and every cell in 0..filled.size {
      if filled[cell] {
        any piece in pieces { piece.has(cell) }
      }
    }
}

pub fn pieces_of(grid: Grid, filled: [Bool]) -> List<List<Int>> {
  require filled.size == grid.size()
  claim are_pieces(grid, filled, result)
  claim never panics
  claim terminates

  var left: List<Bool> = copy filled
  var pieces = List<List<Int>>()
  for start in 0..filled.size {
    invariant are_apart(pieces) and pieces.size <= start
    invariant every cell in 0..filled.size {
      left[cell] == (filled[cell] and not any piece in pieces { piece.has(cell) })
    }

    if left[start] { pieces.push(lift_piece(grid, edit left, start)) }
  }

  pieces
}

pub spec fn spreads_from(grid: Grid, filled: [Bool], start: Int, body: [Int]) -> Bool {
  is_joined(grid, body) and is_within(filled, body) and body.has(start)
}

// The filled cells that can't be reached from `start` by way of filled cells.
pub fn out_of_reach(grid: Grid, filled: [Bool], start: Int) -> List<Bool> {
  require filled.size == grid.size() and 0 <= start < filled.size and filled[start]
  claim result.size == filled.size
  claim every body: List<Int> {
    if spreads_from(grid, filled, start, body) {
      every cell in body { not result[cell] }
    }
  }

  claim any body: List<Int> {
    spreads_from(grid, filled, start, body) and every cell in 0..filled.size {
      if filled[cell] and not result[cell] { body.has(cell) }
    }
  }

  var left: List<Bool> = copy filled
  _piece = lift_piece(grid, edit left, start)
  prove every body: List<Int> {
    if spreads_from(grid, filled, start, body) {
      every cell in body { _piece.has(cell) }
    }
  } by {
    stays_on_one_side(grid, filled, _piece, body, body.size)
  }

  left
}

pub spec fn is_within(filled: [Bool], cells: [Int]) -> Bool {
  every cell in cells { 0 <= cell < filled.size and filled[cell] }
}

// A joined body can't be partly in a piece and partly out of it.
pub proof fn stays_on_one_side(grid: Grid, filled: [Bool], piece: [Int], body: [Int], count: Int) {
  require filled.size == grid.size() and is_whole(grid, filled, piece)
  require is_joined(grid, body) and is_within(filled, body) and 0 <= count <= body.size
  claim every i in 0..count { piece.has(body[i]) == piece.has(body[0]) }

  if count > 1 { stays_on_one_side(grid, filled, piece, body, count - 1) }
}

spec fn is_lifted(cells: [Int], before: [Bool], after: [Bool]) -> Bool {
  after.size == before.size
    and every cell in cells { 0 <= cell < before.size and before[cell] }
    and every cell in 0..after.size { after[cell] == (before[cell] and not cells.has(cell)) }
}

// Returns the piece that `start` is in, and takes its cells out of `left`.
fn lift_piece(grid: Grid, edit left: [Bool], start: Int) -> List<Int> {
  proved require left.size == grid.size() and 0 <= start < left.size and left[start]
  claim result.has(start) and has_no_repeats(result)
  claim is_joined(grid, result)
  claim is_whole(grid, old left, result)
  claim is_lifted(result, old left, left)
  claim never panics
  claim terminates

  var piece: List<Int> = [start]
  var visited = 0
  left[start] = false
  while visited < piece.size {
    invariant is_lifted(piece, old left, left)

    // A cell that's been visited has no neighbor left, so the piece is whole once all have been.
    invariant every i in 0..visited {
      every other in grid.neighbors[piece[i]] { not left[other] }
    }

    decreases left.size - visited

    proof pigeonhole_in_range(piece, cell => cell, 0, left.size)
    neighbors = grid.neighbors[piece[visited]]
    for at, next in neighbors {
      invariant has_no_repeats(piece) and is_joined(grid, piece)
      invariant is_lifted(piece, old left, left)

      invariant every i in 0..at { not left[neighbors[i]] }

      proof pigeonhole_in_range(piece, cell => cell, 0, left.size)
      if left[next] {
        left[next] = false
        piece.push(next)
      }
    }

    visited += 1
  }

  piece
}
