// Choosing a block, and scanning it.
part of game

pub var specimen = Specimen.from_slug(router.query("block") else "") else @notebook.last_opened

task scan_block {
  restart on @specimen

  opened = @specimen
  @saved.change(it => it.last_opened = opened)
  router.replace("?block={opened.slug()}")
  (side, number) = (opened.stone.side, opened.number)

  // A large block takes a second or two, so it's made in a worker if one can be started.
  made = await worker.run(() => Puzzle(side, number))
  @dig = Dig(made else Puzzle(side, number))
  load_marking()
}

pub fn open(other: Specimen) {
  if other == @specimen { return }
  catch_up_and_end_drag()
  @specimen = other
  @dig = none
  forget_steps()
  cursor.clear()
}
