// The flat views: a row of slices for each direction, each with its reading.
import browser
import ../art/flat { Tile, draw_slice }
import ../rules/block { Axis }
import ../rules/dig { Dig }
import ../rules/faults { fault_in, found_patches }
import ../rules/marks { count_of }

pub view Slices(dig: Dig) {
  block = dig.puzzle.scan.block

  <div class="slices side-{block.side}">
    for axis in Axis.all {
      <section class="axis-{axis.name}">
        <h2>{axis.order} " " <small>{axis.viewpoint}</small></h2>
        <div class="strip">
          for index, slice in block.slices key index {
            if slice.axis == axis { <SliceCard dig={dig} index={index}/> }
          }
        </div>
      </section>
    }
  </div>
}

view SliceCard(dig: Dig, index: Int) {
  live slice = dig.puzzle.scan.block.slices[index]
  live reading = dig.puzzle.scan.readings[index]
  live marks = @slice.cut(dig.marks)
  live found = found_patches(dig.puzzle.scan.block.flat, @reading, @marks)
  live fault = fault_in(dig.puzzle.scan.block.flat, @reading, @marks)

  <div
    id="slice-{index}"
    class="slice"
    class.faulty={@fault is not none}
    role="group"
    aria-label={@slice.title()}
  >
    <header>
      <h3>{@slice.title()}</h3>
      <span class="tally">"{count_of(@marks, :bone)}/{@reading.sum()}"</span>
    </header>
    <SliceCanvas dig={dig} index={index}/>
    <ul aria-label="Patch sizes">
      for i, size in @reading key i { <li class.found={@found[i]}>"{size}"</li> }
      if @reading.is_empty() { <li class="found">"no bone"</li> }
    </ul>
  </div>
}

view SliceCanvas(dig: Dig, index: Int) {
  var canvas: HTMLCanvasElement? = none
  var width = 0
  live side = dig.puzzle.scan.block.side
  live tiles = dig.puzzle.scan.block.slices[index].cubes.map(cube => Tile {
    cube,
    mark: dig.marks[cube],
    is_revealed: dig.is_revealed(cube),
  })

  task draw {
    restart on @tiles, @width

    if @canvas is some(element) { draw_slice(element, @side, @tiles) }
  }

  fn watch(element: HTMLCanvasElement) {
    @canvas = element
    ResizeObserver(_ => @width = element.client_width).observe(element)
  }

  <canvas role="img" aria-label={describe(@side, @tiles)} on.mount={watch(element)}></canvas>
}

fn describe(side: Int, tiles: [Tile]) -> Text {
  tiles.chunks(side).map(row => row.map(tile => tile.mark.name).join(" ")).join(", ")
}
