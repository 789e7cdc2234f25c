// Lemmas that count cells and pieces, for the proofs about slices.
import ./grid { Grid }
import ./pieces { are_apart, are_pieces, has_no_repeats, is_joined, is_within, stays_on_one_side }

pub spec fn is_part_of(part: [Int], whole: [Int]) -> Bool {
  part.size > 0 and whole.has(part[0]) and every cell in part { whole.has(cell) }
}

// Filled cells that hang together are all in one piece.
pub proof fn lies_in_a_piece(grid: Grid, filled: [Bool], pieces: [List<Int>], cells: [Int]) {
  require are_pieces(grid, filled, pieces)
  require cells.size > 0 and is_joined(grid, cells) and is_within(filled, cells)
  claim any piece in pieces { is_part_of(cells, piece) }

  prove every piece in pieces {
    if piece.has(cells[0]) { is_part_of(cells, piece) }
  } by {
    stays_on_one_side(grid, filled, piece, cells, cells.size)
  }
}

pub proof fn a_part_is_no_larger(part: [Int], whole: [Int]) {
  require has_no_repeats(part) and is_part_of(part, whole)
  claim part.size <= whole.size

  pigeonhole(part, cell => cell, whole)
}

// Pieces that are apart can't share a part, so there are no more of them than of the parts.
pub proof fn no_more_than_their_parts(
  wholes: [List<Int>],
  counts_whole: fn(List<Int>) -> Bool,
  parts: [List<Int>],
  counts_part: fn(List<Int>) -> Bool,
) {
  require are_apart(wholes)
  require every whole in wholes {
    if counts_whole(whole) {
      any part in parts { counts_part(part) and is_part_of(part, whole) }
    }
  }

  claim wholes.count(counts_whole) <= parts.count(counts_part)
  decreases wholes.size

  last = wholes.last() else return
  rest = wholes[..wholes.size - 1]
  if parts.find_where(part => counts_part(part) and is_part_of(part, last)) is some(at) {
    no_more_than_their_parts(rest, counts_whole, parts.without(at), counts_part)
  } else {
    no_more_than_their_parts(rest, counts_whole, parts, counts_part)
  }
}

spec fn is_covered(pieces: [List<Int>], cell: Int) -> Bool {
  any piece in pieces { piece.has(cell) }
}

// If only filled cells are counted, they can be counted piece by piece.
pub proof fn counts_by_piece(
  grid: Grid,
  filled: [Bool],
  pieces: [List<Int>],
  counts: fn(Int) -> Bool,
) {
  require are_pieces(grid, filled, pieces)
  require every cell in 0..filled.size {
    if counts(cell) { filled[cell] }
  }

  claim pieces.sum(piece => piece.count(counts)) == range_list(0, filled.size).count(counts)

  counts_covered(filled.size, pieces, counts)
}

proof fn counts_covered(size: Int, pieces: [List<Int>], counts: fn(Int) -> Bool) {
  require are_apart(pieces)
  require every piece in pieces {
    has_no_repeats(piece) and every cell in piece { 0 <= cell < size }
  }

  claim pieces.sum(piece => piece.count(counts))
    == range_list(0, size).count(cell => counts(cell) and is_covered(pieces, cell))

  last = pieces.last() else return
  rest = pieces[..pieces.size - 1]
  counts_covered(size, rest, counts)
  counts_one_more(size, rest, last, counts)
}

proof fn counts_one_more(size: Int, pieces: [List<Int>], cells: [Int], counts: fn(Int) -> Bool) {
  require has_no_repeats(cells)
    and every cell in cells { 0 <= cell < size and not is_covered(pieces, cell) }
  claim range_list(0, size)
      .count(cell => counts(cell) and (is_covered(pieces, cell) or cells.has(cell)))
    == range_list(0, size).count(cell => counts(cell) and is_covered(pieces, cell))
      + cells.count(counts)

  last = cells.last() else return
  rest = cells[..cells.size - 1]
  counts_one_more(size, pieces, rest, counts)
  count_differs_at(
    range_list(0, size),
    last,
    cell => counts(cell) and (is_covered(pieces, cell) or cells.has(cell)),
    cell => counts(cell) and (is_covered(pieces, cell) or rest.has(cell)),
  )
}
