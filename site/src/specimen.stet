// Names a puzzle.
import json { Json }
import random
import ./rules/grid { Side }

pub table Stone | side: Side | title: Str {
  pebble        | 4          | "Pebble"
  cobble        | 5          | "Cobble"
  boulder       | 6          | "Boulder"
}

pub Stone is Json

pub type Number = Int where 1 <= it <= 9999

pub data Specimen { stone: Stone = :pebble, number: Number = 1 }
pub Specimen is Json

// How the specimen is written in the page's address, as in "cobble-12".
pub fn Specimen.slug(self) -> Text { "{@stone.name}-{@number}" }

pub fn Specimen.from_slug(slug: Str) -> Specimen? {
  (name, digits) = slug.cut('-')
  Specimen { stone: try Stone.from_name(name), number: try Number.of(try digits?.to_int()) }
}

test "a specimen reads back from its slug" (specimen: Specimen) {
  expect Specimen.from_slug(specimen.slug()) == specimen
}

pub fn Specimen.title(self) -> Text { "{@stone.title} {@number}" }

const stems = [
  "Gyro", "Helico", "Strepto", "Crypto", "Litho", "Cubo", "Campto", "Tomo", "Psammo", "Hypno",
  "Spiro", "Petro",
]

const endings = [
  "saurus", "suchus", "raptor", "draco", "gnathus", "spondylus", "therium", "dromeus",
]

const epithets = [
  "dormiens", "patiens", "elegans", "mirabilis", "gracilis", "latens", "tenax", "ridens",
  "fragilis", "insignis", "fallax",
]

// An invented name for the creature inside.
pub fn Specimen.species(self) -> Text {
  var rng = random.new(@number * 10 + @stone.side)
  genus = "{stems[rng.below(stems.size)]}{endings[rng.below(endings.size)]}"
  "{genus} {epithets[rng.below(epithets.size)]}"
}
