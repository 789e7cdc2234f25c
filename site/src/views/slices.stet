// The flat views: a row of slices for each direction, each with its reading.
import icons { Icon }
import ../display
import ../game
import ../rules/block { Axis }
import ../rules/dig { Dig }
import ../rules/faults { fault_in, found_patches }
import ../rules/marks { count_of }
import ../rules/matching
import ../scrolling
import ./slice_canvas { SliceCanvas }

pub view Slices(dig: Dig) {
  task show_advice {
    run while game.advice is not none

    cube = game.advice?.cubes().first() else return
    first_with_cube =
      dig.puzzle.scan.block.slices.find_where(slice => slice.cubes.has(cube)) else return
    Window.scroll_into_view("slice-{display.hinted_slice else first_with_cube}")
  }

  block = dig.puzzle.scan.block

  <div class="slices side-{block.side}" class.finished={game.is_finished}>
    for axis in Axis.all {
      <section class="axis-{axis.name}">
        <h2>{axis.order} " " <small>{axis.viewpoint}</small></h2>
        <div class="strip">
          for index, slice in block.slices key index {
            if slice.axis == axis { <SliceCard dig={dig} index={index}/> }
          }
        </div>
      </section>
    }
  </div>
}

view SliceCard(dig: Dig, index: Int) {
  live scroll_guard = scrolling.guard()
  live slice = dig.puzzle.scan.block.slices[index]
  live reading = dig.puzzle.scan.readings[index]
  live shown = @slice.cubes.map(cube => dig.shown_at(cube))
  live found = found_patches(dig.puzzle.scan.block.flat, @reading, @shown)
  live open_cubes = @slice.cubes.filter(cube => dig.shown_at(cube) == :open)
  live has_all_bone = matching.has_all_bone(dig.puzzle.scan.block.flat, @reading, @shown)
  live fault = fault_in(dig.puzzle.scan.block.flat, @reading, @shown)

  <div
    id="slice-{index}"
    class="slice"
    class.current={display.lit_slice == index}
    class.hinted={display.hinted_slice == index}
    class.faulty={@fault is not none}
    role="group"
    aria-label={@slice.title()}
  >
    <header>
      <h3>{@slice.title()}</h3>
      if not @has_all_bone {
        <span class="tally">"{count_of(@shown, :bone)}/{@reading.sum()}"</span>
      } else if @open_cubes.is_empty() {
        <span class="done" role="img" aria-label="Matches"><Icon name={icons.check}/></span>
      } else {
        <button
          class="plain"
          aria-label="Fill rock in {@slice.title()}"
          on.pointerdown={@scroll_guard.land()}
          on.click={if @scroll_guard.allows(event) { game.fill_rock(@open_cubes) }}
        >
          "Fill" <span>" rock"</span>
        </button>
      }
    </header>
    <SliceCanvas dig={dig} index={index}/>
    <ul aria-label="Patch sizes">
      for i, size in @reading key i { <li class.found={@found[i]}>"{size}"</li> }
      if @reading.is_empty() { <li class="found">"no bone"</li> }
    </ul>
  </div>
}
