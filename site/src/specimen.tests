// Saved marks and links name a puzzle by its stone and number. If a test here fails, the change
// would put other puzzles under them, so mend the change and leave these as they are.
import codec
import sha256 { sha256 }
import ./rules/puzzle { Puzzle }

// Bone is "#" and rock is ".", or "B" and "R" where the scanner revealed them.
fn picture(specimen: Specimen) -> Text {
  puzzle = Puzzle(specimen.stone.side, specimen.number)
  letters = List.filled_by(puzzle.bone.size, cube => match puzzle.revealed[cube] {
    :bone => "B"
    :rock => "R"
    :open => if puzzle.bone[cube] { "#" } else { "." }
  })

  rows = letters.chunks(specimen.stone.side).map(row => row.join(""))
  rows.chunks(specimen.stone.side).map(layer => layer.join(" ")).join("\n")
}

fn fingerprint(stone: Stone, first: Number, last: Number) -> Text {
  var pictures = ""
  for number in first..=last { pictures.add(picture(Specimen { stone, number })) }
  codec.hex(sha256(pictures)[..8])
}

test "the first puzzle of each stone is always the same" {
  expect picture(Specimen { stone: :pebble }) == """
    #B#B #.## B... ....
    #... ...R #..# ....
    #..# .### .#.# .B..
    #B## #... #... B...
    """
  expect picture(Specimen { stone: :cobble }) == """
    .##.. .##.. RR.#. ..##. ..BR.
    ##.R. #.R.. .#### RB... .....
    #..B# .R.RB ....# ..... .....
    #R.#. B..R. ##.B# .#..# BB.B#
    ..... ..... .###. ..... B....
    """
  expect picture(Specimen { stone: :boulder }) == """
    ..R... ..B... ..#.#B ..###. ###... #..B..
    ..###. ..B.B. .#R... .B.... .#.... .###..
    .##... ...... ##.... R..... #..... ##....
    #.#... ...... ...... ...... ...... .B....
    #.#... #..... .#.... .B.... #..#.. ##....
    RR#B.. #R##.. ##R... #..... ####.. R.....
    """
}

// A small change to a hint method may alter only one puzzle in dozens.
test "the puzzles that most people reach are always the same, and so are the last" {
  set_time_limit(120s)
  (stone, first, last, expected) = each(
    (Stone.pebble, 1, 60, "34a5aa7cd205037d"),
    (Stone.cobble, 1, 30, "573cdc09866a4849"),
    (Stone.boulder, 1, 15, "0ca728456efc6f62"),
    (Stone.pebble, 9998, 9999, "d6c9cb9a39c33124"),
    (Stone.cobble, 9998, 9999, "34166cb9df1ad780"),
    (Stone.boulder, 9998, 9999, "0d2ce74ae30a15a4"),
  )

  expect fingerprint(stone, first, last) == expected
}
