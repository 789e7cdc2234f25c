// Takes the tools' place once the fossil is out.
import ../game
import ../rules/dig { Dig }
import ../rules/marks { count_of }

pub view Plaque(dig: Dig) {
  var is_fresh = true

  // The buttons appear where Hint was, so they sit out any extra clicks that were meant for that.
  task settle {
    await sleep(1s)
    @is_fresh = false
  }

  help = if game.hints_taken == 0 {
    "no hints"
  } else {
    game.hints_taken.with_noun("hint", "hints")
  }

  <div class="plaque">
    <hgroup role="status" tabindex="-1" autofocus>
      <h2>{game.specimen.species()}</h2>
      <p>"{game.specimen.title()} solved: {count_of(dig.ink, :bone)} bone cubes, {help}"</p>
    </hgroup>
    <div class="row">
      <button class="ghost" disabled={@is_fresh} on.click={game.dig_again()}>"Dig it again"</button>
      <button class="primary" disabled={@is_fresh} on.click={open_next()}>"Next block"</button>
    </div>
  </div>
}

fn open_next() {
  game.open(game.notebook.next_to_dig(game.specimen.stone, from: game.specimen.number + 1))
}
