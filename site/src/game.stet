// The block that's on the bench, and what the player does to it.
import worker
import ./rules/dig { Dig }
import ./rules/puzzle { Puzzle }
import ./specimen { Specimen }

pub var specimen = Specimen {}

// This is none while the block is being scanned.
pub var dig: Dig? = none

task scan_block {
  (side, number) = (@specimen.stone.side, @specimen.number)

  // A large block takes a second or two, so it's made in a worker if one can be started.
  made = await worker.run(() => Puzzle(side, number))
  @dig = Dig(made else Puzzle(side, number))
}
