// Makes a puzzle: buries a fossil, scans it, and reveals cubes until the hints can finish the
// block.
import random { Rng }
import ./block { Block }
import ./fossil { Fossil, grow }
import ./grid { Side }
import ./marks { Mark, are_true, builds_on, count_of, mark_of, marks_of, open_cells }
import ./scan { Scan, is_one_body, readings_of }
import ./settled { a_solution_is_settled, is_settled }
import ./solver { Solver, can_finish, needs_a_join }

const reveals_tried = 4

pub type Puzzle {
  pub readonly fossil: Fossil,
  pub readonly bone: List<Bool>,
  pub readonly scan: Scan,
  pub readonly revealed: List<Mark>,
}
  // The fossil that's put on show is the one that the player dug out.
  claim @bone == @fossil.bone()
  claim @scan.is_solution(@bone)
  claim are_true(@revealed, @bone)
  claim can_finish(@scan, @revealed) and needs_a_join(@scan, @revealed)
  // The hints run out only when the hidden fossil is all marked.
  claim every end: List<Mark> {
    if builds_on(end, @revealed) and is_settled(@scan, end) { end == marks_of(@bone) }
  }
  // Nobody can find a second solution.
  claim every other: List<Bool> {
    if @scan.is_solution(other) and are_true(@revealed, other) { other == @bone }
  }

// The same side and number always give the same puzzle.
pub fn Puzzle.new(side: Side, number: Int) -> Puzzle {
  var rng = random.stream(number, side)
  block = Block(side)
  loop {
    fossil = grow(side, edit rng)
    bone = fossil.bone()
    if not is_one_body(block.solid, bone) { continue }

    scan = Scan { block, readings: readings_of(block, bone) }
    var solver = Solver(scan)
    enough = reveal_enough(edit solver, bone, edit rng)
    revealed = without_spares(edit solver, enough, edit rng)
    if can_finish(scan, revealed) and needs_a_join(scan, revealed) {
      proof a_solution_is_settled(scan, bone)
      prove builds_on(marks_of(bone), revealed)
      prove every other: List<Bool> {
        if scan.is_solution(other) and are_true(revealed, other) { other == bone }
      } by {
        a_solution_is_settled(scan, other)
        prove builds_on(marks_of(other), revealed)
        prove every cube in 0..bone.size {
          marks_of(other)[cube] == marks_of(bone)[cube] and other[cube] == bone[cube]
        }
      }

      return Puzzle { fossil, bone, scan, revealed }
    }
  }
}

// Whenever the hints are stuck, this reveals whichever of a few cubes gets them furthest.
fn reveal_enough(edit solver: Solver, bone: [Bool], edit rng: Rng) -> List<Mark> {
  claim are_true(result, bone)

  var revealed = List.filled(bone.size, Mark.open)
  loop {
    known = solver.deduce(revealed)
    if not known.has(:open) { return revealed }

    choices = rng.sample(open_cells(known), min(reveals_tried, count_of(known, :open)))
    best = choices.min_by(cube => solver.left_open(with_mark(known, cube, mark_of(bone[cube]))))
    cube = best else panic("some cube is open")
    revealed[cube] = mark_of(bone[cube])
  }
}

// A cube that was revealed early often follows from later ones, and then it's hidden again.
fn without_spares(edit solver: Solver, take revealed: List<Mark>, edit rng: Rng) -> List<Mark> {
  var order = List.filled_by(revealed.size, cube => cube)
  rng.shuffle(edit order)
  for cube in order {
    if revealed[cube] == :open { continue }
    fewer = with_mark(revealed, cube, :open)
    if solver.left_open(fewer) == 0 { revealed = fewer }
  }

  revealed
}

fn with_mark(marks: [Mark], cube: Int, mark: Mark) -> List<Mark> {
  var changed: List<Mark> = marks
  changed[cube] = mark
  changed
}
