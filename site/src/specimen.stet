// Names a puzzle.
import random
import ./rules/grid { Side }

pub table Stone | side: Side | title: Str {
  pebble        | 4          | "Pebble"
  cobble        | 5          | "Cobble"
  boulder       | 6          | "Boulder"
}

pub type Number = Int where 1 <= it <= 9999

pub data Specimen { stone: Stone = :pebble, number: Number = 1 }

pub fn Specimen.title(self) -> Text { "{@stone.title} {@number}" }

const stems = [
  "Gyro", "Helico", "Strepto", "Crypto", "Litho", "Cubo", "Campto", "Tomo", "Psammo", "Hypno",
  "Spiro", "Petro",
]

const endings = [
  "saurus", "suchus", "raptor", "draco", "gnathus", "spondylus", "therium", "dromeus",
]

const epithets = [
  "dormiens", "patiens", "elegans", "mirabilis", "gracilis", "latens", "tenax", "ridens",
  "fragilis", "insignis", "fallax",
]

// An invented name for the creature inside.
pub fn Specimen.species(self) -> Text {
  var rng = random.new(@number * 10 + @stone.side)
  genus = "{stems[rng.below(stems.size)]}{endings[rng.below(endings.size)]}"
  "{genus} {epithets[rng.below(epithets.size)]}"
}
