// How each cube looks just now. The slices and the model both draw from this, so they agree.
import ./art/flat { Accent, Tile }
import ./art/skeleton { sculpt }
import ./cursor
import ./game

pub live tiles = all_tiles()

pub live sculpture = if game.is_finished and game.dig is some(dig) {
  sculpt(dig.puzzle.fossil)
} else {
  []
}

pub live hinted_slice = if game.advice is some(:hint(hint)) { hint.slice() } else { none }

pub live lit_slice = if cursor.position is some(position) {
  some(position.slice)
} else {
  @hinted_slice
}

fn all_tiles() -> List<Tile> {
  dig = game.dig else return []
  List.filled_by(dig.ink.size, cube => Tile {
    cube,
    mark: dig.shown_at(cube),
    is_pencil: dig.shown_at(cube) != dig.ink[cube],
    is_idea: dig.idea()?.cube == cube,
    is_revealed: dig.is_revealed(cube),
    is_pointed_at: cursor.position?.cube == cube,
    accent: accent_of(cube),
  })
}

fn accent_of(cube: Int) -> Accent {
  match game.advice {
    some(:mistakes(cubes)) if cubes.has(cube) => :wrong
    some(:hint(hint)) if hint.cubes.has(cube) => :advised
    some(:hint(hint)) if hint.reason is :joins(stranded) and stranded.has(cube) => :stranded
    else => :plain
  }
}
