// Names a puzzle.
import ./rules/grid { Side }

pub table Stone | side: Side | title: Str {
  pebble        | 4          | "Pebble"
  cobble        | 5          | "Cobble"
  boulder       | 6          | "Boulder"
}

pub type Number = Int where 1 <= it <= 9999

pub data Specimen { stone: Stone = :pebble, number: Number = 1 }

pub fn Specimen.title(self) -> Text { "{@stone.title} {@number}" }
