import random
import ./dig { Dig }
import ./puzzle { Puzzle }

// A plain model of the rules for trials, in which each pencil mark has the time when it was made.
data Cell { ink: Mark, pencil: Mark = :open, penciled_at: Int = 0 }

type Move = start | play | follow_hint | keep | drop | rule_out | start_over

fn oldest_first(cells: [Cell]) -> List<Int> {
  List
    .filled_by(cells.size, cube => cube)
    .filter(cube => cells[cube].pencil != :open)
    .sorted_by(cube => cells[cube].penciled_at)
}

test "any run of moves leaves the same ink, pencil and order as a plain model" {
  set_time_limit(120s)
  var dig = Dig(Puzzle(4, 1))
  var restored = copy dig
  revealed = copy dig.puzzle.revealed
  var cells = revealed.map(ink => Cell { ink })
  var is_on = false
  var rng = random.new(1)
  for now in 0..5000 {
    move = if rng.below(4) > 0 { Move.play } else { Move.all[rng.below(Move.all.size)] }

    // Using few cubes makes the moves meet. Three of these are revealed.
    (cube, mark) = (rng.below(12), Mark.all[rng.below(3)])
    idea = oldest_first(cells).first()
    match move {
      :start => {
        dig.start_trial()
        is_on = true
      }
      :play => {
        dig.put_ink_or_pencil(cube, mark)
        if not is_on and revealed[cube] == :open { cells[cube].ink = mark }
        if is_on and cells[cube].ink == :open and cells[cube].pencil != mark {
          cells[cube] = Cell { ink: :open, pencil: mark, penciled_at: now }
        }
      }
      :follow_hint => {
        dig.put_ink(cube, mark)
        if revealed[cube] == :open { cells[cube] = Cell { ink: mark } }
      }
      :keep => {
        dig.keep_trial()
        for kept in oldest_first(cells) { cells[kept].ink = cells[kept].pencil }
        if idea is not none { is_on = false }
      }
      :drop => {
        dig.drop_trial()
        is_on = false
      }
      :rule_out => {
        dig.rule_out_idea()
        if idea is some(ruled_out) {
          cells[ruled_out].ink = if cells[ruled_out].pencil == :bone { :rock } else { :bone }
          is_on = false
        }
      }
      :start_over => {
        dig.clear()
        cells = revealed.map(ink => Cell { ink })
        is_on = false
      }
    }

    if not is_on { cells = cells.map(cell => Cell { ink: cell.ink }) }
    expect dig.has_trial == is_on and dig.ink == cells.map(cell => cell.ink)
    expect dig.shown()
      == cells.map(cell => if cell.pencil == :open { cell.ink } else { cell.pencil })
    expect dig.pencil.map(penciled => penciled.cube) == oldest_first(cells)
    expect dig.idea()?.cube == oldest_first(cells).first()

    restored.restore(dig.marking())
    expect restored == dig
  }
}

test "whatever is filled, the idea is the oldest mark that the player made and still has" {
  set_time_limit(120s)
  var dig = Dig(Puzzle(4, 1))
  var restored = copy dig
  var rng = random.new(1)
  var fills_passed_over = 0, fills_alone = 0
  for _ in 0..100 {
    dig.clear()
    dig.start_trial()
    var made = List<Int>()
    for _ in 0..20 {
      // Top 4 matches whenever these have no bone, and three marks can make Front 2 match.
      cube = [12, 13, 15, 16, 24, 27][rng.below(6)]
      mark = Mark.all[rng.below(3)]
      before = dig.shown()
      if rng.below(20) == 0 {
        dig.put_ink(cube, mark)
        made.retain(other => other != cube)
      } else {
        dig.put_ink_or_pencil(cube, mark)
        if dig.shown_at(cube) != before[cube] {
          made.retain(other => other != cube)
          if mark != :open { made.push(cube) }
        }
      }

      dig.add_auto_rock(before)
      expect dig.idea()?.cube == made.first()
      restored.restore(dig.marking())
      expect restored == dig

      var ink = copy dig.ink
      if made.first() is some(idea) {
        ink[idea] = if dig.shown_at(idea) == :bone { :rock } else { :bone }
      }

      restored.rule_out_idea()
      expect restored.ink == ink and restored.has_trial == made.is_empty()
      if dig.pencil.first()?.cube != made.first() {
        if made.is_empty() { fills_alone += 1 } else { fills_passed_over += 1 }
      }
    }
  }

  expect fills_passed_over >= 10 and fills_alone >= 10
}
