// Chooses the size of block, and which one of that size.
import icons { Icon }
import ../game
import ../specimen { Number, Specimen, Stone }

pub view Picker() {
  <nav aria-label="Blocks">
    <div class="segmented" role="group" aria-label="Size">
      for stone in Stone.all {
        <button
          aria-pressed={game.specimen.stone == stone}
          data-tip="{stone.side} × {stone.side} × {stone.side}"
          on.click={if game.specimen.stone != stone { game.open(game.notebook.next_to_dig(stone)) }}
        >
          {stone.title}
        </button>
      }
    </div>
    <Step label="Previous number" by={-1}><Icon name={icons.chevron_left}/></Step>
    <span>"No. {game.specimen.number}"</span>
    <Step label="Next number" by={1}><Icon name={icons.chevron_right}/></Step>
  </nav>
}

view Step(label: Str, by: Int, children: view()) {
  target = Number.of(game.specimen.number + by)

  <button
    class="ghost icon"
    aria-label={label}
    disabled={target is none}
    on.click={if target is some(number) { game.open(Specimen { ..game.specimen, number }) }}
  >
    children()
  </button>
}
