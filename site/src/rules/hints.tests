import random
import ./advice { Advice, advice_for }
import ./block { Block }
import ./dig { Dig }
import ./fossil
import ./marks { count_of, mark_of, read_marks, sure_bone }
import ./puzzle { Puzzle }
import ./scan { patch_sizes, readings_of }

// An arch stands in the front slice, with a spur behind its left foot.
fn arch() -> Scan {
  bone = sure_bone(read_marks("### #.# #.#  ... ... #..  ... ... ..."))
  Scan { block: Block(3), readings: readings_of(Block(3), bone) }
}

fn hint_for(picture: Str) -> Hint? { next_hint(arch(), read_marks(picture)) }

test "a cube that joins the skeleton is pointed out first, with the bone that depends on it" {
  expect hint_for("##? #.# #.#  ... ... #..  ??? ... ...")
    == Hint { cubes: [2], mark: :bone, reason: :joins([5, 8]) }
}

test "cubes that can't reach the skeleton are rock" {
  expect hint_for("### #.# #.#  ... ... #..  ??. ... ...")
    == Hint { cubes: [18, 19], mark: :rock, reason: :cut_off }
}

test "a slice with no patches is all rock" {
  expect hint_for("?".repeat(27)) == Hint {
    cubes: [18, 19, 20, 21, 22, 23, 24, 25, 26],
    mark: :rock,
    reason: :avoids(5, :too_much_bone),
  }
}

test "a cube that no layout uses is rock" {
  // Left 3 has one patch of three, which can't stretch from a corner to the far side.
  marks = read_marks("??# ??? ???  ??? ??? ???  ??? ??? ???")
  expect slice_hints(arch(), 8, marks)
    == [Hint { cubes: [23, 26, 17], mark: :rock, reason: :every_layout(8, 5) }]
}

test "a finished block has no hint" {
  expect hint_for("### #.# #.#  ... ... #..  ... ... ...") is none
}

test "whatever is known of a fossil, every hint is news and is true" (seed: u32) {
  var rng = random.new(seed)
  block = Block(rng.between(4, 6))
  bone = fossil.grow(block.side, edit rng).bone()
  scan = Scan { block, readings: readings_of(block, bone) }
  known = rng.float()
  marks = bone.map(is_bone => if rng.chance(known) { mark_of(is_bone) } else { Mark.open })

  for hint in skeleton_hints(scan, marks) + slice_hints(scan, rng.below(block.slices.size), marks) {
    expect not hint.cubes.is_empty()
    expect hint.cubes.all(cube => marks[cube] == :open and hint.mark == mark_of(bone[cube]))
  }
}

// Tries every way to fill the open cells, without the hint methods.
fn count_layouts(flat: Grid, reading: [Int], marks: [Mark]) -> Int {
  open = open_cells(marks)
  List.filled_by(1 << open.size, bits => bits).count(bits => {
    var bone = sure_bone(marks)
    for i, cell in open { bone[cell] = (bits >> i) & 1 == 1 }
    patch_sizes(flat, bone) == reading
  })
}

test "a hint within a slice gives a true reason" {
  set_time_limit(120s)
  var rng = random.new(1)
  block = Block(each(4..=6))
  var faults = 0, counts = 0
  for _ in 0..10 {
    bone = fossil.grow(block.side, edit rng).bone()
    scan = Scan { block, readings: readings_of(block, bone) }
    for index, slice in block.slices {
      var marks = bone.map(is_bone => mark_of(is_bone))
      for cube in rng.sample(slice.cubes, 9) { marks[cube] = :open }
      for hint in slice_hints(scan, index, marks) {
        if hint.reason is :avoids(_, fault) {
          for cube in hint.cubes {
            var wrong = copy marks
            wrong[cube] = mark_of(not bone[cube])
            expect fault_in(block.flat, scan.readings[index], slice.cut(wrong)) == fault
          }

          faults += 1
        } else {
          layouts = count_layouts(block.flat, scan.readings[index], slice.cut(marks))
          expect hint.reason == :every_layout(index, layouts)
          counts += 1
        }
      }
    }
  }

  expect faults > 0 and counts > 0
}

// The marked bone that can be reached from `start` without passing through rock or `closed`.
fn bone_in_reach(solid: Grid, marks: [Mark], start: Int, closed: Int) -> List<Int> {
  var reached: List<Int> = [start]
  var visited = 0
  while visited < reached.size {
    for next in solid.neighbors[reached[visited]] {
      if next != closed and marks[next] != :rock and not reached.has(next) { reached.push(next) }
    }

    visited += 1
  }

  reached.filter(cube => marks[cube] == :bone).sorted()
}

test "a join's green bone is all the bone on one side of its cube, and there's more beyond" {
  set_time_limit(120s)
  var rng = random.new(1)
  block = Block(each(4..=6))
  var joins = 0
  for _ in 0..5 {
    bone = fossil.grow(block.side, edit rng).bone()
    scan = Scan { block, readings: readings_of(block, bone) }
    marks = bone.map(is_bone => if rng.chance(0.8) { mark_of(is_bone) } else { Mark.open })
    for hint in skeleton_hints(scan, marks) {
      :joins(stranded) = hint.reason else continue
      expect 0 < stranded.size < marks.count(mark => mark == :bone)
      expect stranded.sorted() == bone_in_reach(block.solid, marks, stranded[0], hint.cubes[0])
      joins += 1
    }
  }

  expect joins > 0
}

// Every way to put the missing bone in the open cells from `from` on that matches the reading.
fn ways_left(flat: Grid, reading: [Int], marks: [Mark], from: Int = 0) -> List<List<Bool>> {
  bone = sure_bone(marks)
  if count_of(marks, :bone) >= reading.sum() {
    return if patch_sizes(flat, bone) == reading { [bone] } else { [] }
  }

  open_cells(marks).filter(cell => cell >= from).flat_map(cell => {
    var more: List<Mark> = copy marks
    more[cell] = :bone
    ways_left(flat, reading, more, from: cell + 1)
  })
}

// Whether the fault's phrase is true of a slice, even if some other fault is too.
fn has_fault(flat: Grid, reading: [Int], marks: [Mark], fault: Fault) -> Bool {
  pockets = pieces_of(flat, possible_bone(marks))
  var wanted: List<Int> = copy reading
  var unlisted = List<List<Int>>(), unfinished = List<List<Int>>()
  for pocket in pockets {
    if pocket.any(cell => marks[cell] == :open) {
      unfinished.push(pocket)
    } else if wanted.find(pocket.size) is some(at) {
      _ = wanted.remove(at)
    } else {
      unlisted.push(pocket)
    }
  }

  unplaced = (unlisted + unfinished).filter(pocket => pocket.any(cell => marks[cell] == :bone))
  match fault {
    :too_much_bone => count_of(marks, :bone) > reading.sum()
    :too_little_bone => marks.size - count_of(marks, :rock) < reading.sum()
    :unlisted_patch => not unlisted.is_empty()
    :oversized_patch => pieces_of(flat, sure_bone(marks)).any(patch => {
      unplaced.any(pocket => pocket.has(patch[0])) and wanted.all(size => patch.size > size)
    })
    :cramped_patch => unplaced.any(pocket => wanted.all(size => pocket.size < size))
    :too_many_patches => unplaced.size > wanted.size
    :no_room => wanted.any(size => unfinished.all(pocket => pocket.size < size))
  }
}

fn is_reason_true(hint: Hint, scan: Scan, marks: [Mark]) -> Bool {
  block = scan.block
  match hint.reason {
    :joins(stranded) => stranded.size < count_of(marks, :bone)
      and stranded.sorted() == bone_in_reach(block.solid, marks, stranded[0], hint.cubes[0])
    :cut_off => hint.cubes.all(cube => bone_in_reach(block.solid, marks, cube, -1).is_empty())
    :avoids(index, fault) => hint.cubes.all(cube => {
      var wrong: List<Mark> = copy marks
      wrong[cube] = mark_of(hint.mark == :rock)
      has_fault(block.flat, scan.readings[index], block.slices[index].cut(wrong), fault)
    })
    :every_layout(index, count) => {
      slice = block.slices[index]
      ways = ways_left(block.flat, scan.readings[index], slice.cut(marks))
      ways.size == count and hint.cubes.all(cube => {
        cell = slice.cubes.find(cube) else return false
        ways.all(way => mark_of(way[cell]) == hint.mark)
      })
    }
  }
}

test "a hint's reason stays true as its cubes are marked in any order, whatever rock is filled" {
  set_time_limit(240s)
  (side, number) = each((4, 1), (4, 8), (5, 1), (5, 5), (6, 2))
  var dig = Dig(Puzzle(side, number))
  puzzle = copy dig.puzzle
  var rng = random.new(1)
  var kept_through_fills = 0
  while advice_for(dig) is some(:hint(given)) {
    expect is_reason_true(given, puzzle.scan, dig.ink)
    for _ in 0..3 {
      var tried = copy dig
      var advice: Advice? = :hint(given)
      while copy advice is some(:hint(hint)) {
        expect is_reason_true(hint, puzzle.scan, tried.ink)
        before = copy tried.ink

        // A drag that's under way may have put any mark on any cube.
        var dragged = copy before
        dragged[rng.below(dragged.size)] = Mark.all[rng.below(3)]
        expect hint.is_undermined(puzzle.scan, before, dragged)
          or is_reason_true(hint, puzzle.scan, dragged)

        tried.put_ink(hint.cubes[rng.below(hint.cubes.size)], hint.mark)
        advice = advice?.after(:move, puzzle.scan, before, tried.ink)

        // Auto rock seldom reaches a hint's cubes, so this fills any of the true rock.
        unfilled = copy tried.ink
        for cube in open_cells(unfilled) {
          if not puzzle.bone[cube] and rng.chance(0.2) { tried.put_ink(cube, :rock) }
        }

        advice = advice?.after(:auto_rock, puzzle.scan, unfilled, tried.ink)
        if advice is not none and tried.ink != unfilled { kept_through_fills += 1 }
      }
    }

    for cube in given.cubes { dig.put_ink(cube, given.mark) }
  }

  expect kept_through_fills >= 10
}
