// How each cube looks just now. The slices and the model both draw from this, so they agree.
import ./art/flat { Tile }
import ./cursor
import ./game

pub live tiles = all_tiles()
pub live lit_slice = cursor.position?.slice

fn all_tiles() -> List<Tile> {
  dig = game.dig else return []
  List.filled_by(dig.marks.size, cube => Tile {
    cube,
    mark: dig.marks[cube],
    is_revealed: dig.is_revealed(cube),
    is_pointed_at: cursor.position?.cube == cube,
  })
}
