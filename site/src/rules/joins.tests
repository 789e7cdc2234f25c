import ./marks { read_marks }

fn needed_in(picture: Str) -> List<Int> { needed_to_join(Grid(3, 2), read_marks(picture)) }

test "every cube on the only way between two bones is needed, but not a dead end" {
  expect needed_in("#.# ... ...  ??? .?. ...") == [9, 10, 11]
}

test "no cube is needed while there's another way round, or nothing to join" {
  expect needed_in("#?# ... ...  ??? ... ...").is_empty()
  expect needed_in("#?? ... ...  ... ... ...").is_empty()
  expect needed_in("??? ... ...  ... ... ...").is_empty()
}

test "open cubes are cut off only once there's bone that can't reach them" {
  expect cut_off(Grid(3, 2), read_marks("#?. ... ?..  ... ... ??.")) == [6, 15, 16]
  expect cut_off(Grid(3, 2), read_marks("??. ... ?..  ... ... ??.")).is_empty()
}

test "both searches reach the last cubes of the largest block" {
  marks = read_marks(".".repeat(198) + "?....# .....? ?.#???")
  expect needed_to_join(Grid(6, 6), marks) == [209, 213, 214, 215]
  expect cut_off(Grid(6, 6), marks) == [198, 210]
}

test "bone is cut apart only when rock blocks every way round" {
  expect is_cut_apart(Grid(3, 2), read_marks("#.# ... ...  ?.? .?. ..."))
  expect not is_cut_apart(Grid(3, 2), read_marks("#.# ... ...  ?.? ??? ..."))
  expect not is_cut_apart(Grid(3, 2), read_marks("#.? ... ...  ... ... ..."))
  expect not is_cut_apart(Grid(3, 2), read_marks("?.? ... ...  ... ... ..."))
}
