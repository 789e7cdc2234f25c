// The cube that the player is pointing at, and the slice in which they're doing it.

pub data Cursor { slice: Int, cube: Int }

pub var position: Cursor? = none

pub fn point(slice: Int, cube: Int) { @position = Cursor { slice, cube } }

pub fn leave(slice: Int) {
  if @position?.slice == slice { @position = none }
}

pub fn clear() { @position = none }
