// The plain ways in which a partly marked slice can contradict its reading.
//
// More marks never make a faulty slice sound. The hints rely on that, since it means that a player
// who gets ahead of them loses none of their deductions.
import ./counting { a_part_is_no_larger, is_part_of, lies_in_a_piece }
import ./grid { Grid }
import ./marks { Mark, count_of, possible_bone, sure_bone }
import ./pieces { has_no_repeats, is_joined, is_whole, pieces_of, stays_on_one_side }
import ./plausible {
  all_bone_is_in_pockets, count_bone, count_finished, has_bone, has_none_cramped, has_room,
  has_room_for, has_none_too_large, is_all_bone, is_growing, is_plausible, is_wanted,
  lists_finished_patches, pockets_of,
}

part lemmas/faults

// Each phrase follows "This slice has".
pub table Fault    | phrase: Str {
  too_much_bone    | "more bone than its patches add up to"
  too_little_bone  | "too few cubes left for its patches"
  unlisted_patch   | "a walled-in patch that its list has no place for"
  oversized_patch  | "a patch that's larger than any still to be found"
  cramped_patch    | "bone in a pocket that's too small for any patch still to be found"
  too_many_patches | "more separate patches than it lists"
  no_room          | "no pocket with room for the largest patch still to be found"
}

// A pocket is a piece of the slice that rock walls in. One that's all bone is a finished patch.
type Pocket { size: Int, bone: Int }

fn pockets_in(flat: Grid, marks: [Mark]) -> List<Pocket> {
  claim marks.size == flat.size() and are_measures(marks, pockets_of(flat, marks), result)

  pieces_of(flat, possible_bone(marks))
    .map(cells => Pocket { size: cells.size, bone: cells.count(cell => marks[cell] == :bone) })
}

pub fn fault_in(flat: Grid, reading: [Int], marks: [Mark]) -> Fault? {
  require marks.size == flat.size()
  claim (result is none) == is_plausible(flat, reading, marks)

  if count_of(marks, :bone) > reading.sum() { return :too_much_bone }
  if marks.size - count_of(marks, :rock) < reading.sum() { return :too_little_bone }

  var wanted: List<Int> = copy reading
  var unfinished = List<Pocket>()
  pockets = pockets_in(flat, marks)
  proof measures_agree(marks, pockets_of(flat, marks), pockets)
  for at, pocket in pockets {
    invariant is_tally(reading, pockets[..at], wanted, unfinished)

    prove count_full(pockets[..at], pocket.size) + Int(pocket.bone >= pocket.size)
      <= count_full(pockets, pocket.size)
    if pocket.bone < pocket.size {
      unfinished.push(pocket)
    } else {
      _ = wanted.remove(wanted.find(pocket.size) else return :unlisted_patch)
    }
  }

  proof tally_decides(flat, reading, marks, pockets, wanted, unfinished)
  (smallest, largest) = (try wanted.min(), try wanted.max())
  started = unfinished.filter(pocket => pocket.bone > 0)
  is_worth_measuring = started.sum(pocket => pocket.bone) > largest
  if is_worth_measuring and has_growing_patch_over(largest, flat, marks) { return :oversized_patch }
  if started.any(pocket => pocket.size < smallest) { return :cramped_patch }
  if started.size > wanted.size { return :too_many_patches }
  if unfinished.all(pocket => pocket.size < largest) { return :no_room }
  none
}

fn has_growing_patch_over(size: Int, flat: Grid, marks: [Mark]) -> Bool {
  proved require marks.size == flat.size()
  claim result == any run: List<Int> { is_growing(flat, marks, run) and run.size > size }

  proof growing_runs_are_in_growing_patches(flat, marks)
  pieces_of(flat, sure_bone(marks)).any(patch => {
    patch.size > size and patch.any(cell => flat.neighbors[cell].any(next => marks[next] == :open))
  })
}

// For each size in the reading, whether the slice has a finished patch for it.
pub fn found_patches(flat: Grid, reading: [Int], marks: [Mark]) -> List<Bool> {
  finished = pockets_in(flat, marks).filter(pocket => pocket.bone == pocket.size)
  List.filled_by(reading.size, i => {
    reading[..i].count(size => size == reading[i])
      < finished.count(patch => patch.size == reading[i])
  })
}
