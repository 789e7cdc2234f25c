// Takes the tools' place once the fossil is out.
import ../game
import ../rules/dig { Dig }
import ../rules/marks { count_of }

pub view Plaque(dig: Dig) {
  help = if game.hints_taken == 0 {
    "no hints"
  } else {
    game.hints_taken.with_noun("hint", "hints")
  }

  <div class="plaque">
    <hgroup role="status" tabindex="-1" autofocus>
      <h2>{game.specimen.species()}</h2>
      <p>"{game.specimen.title()} solved: {count_of(dig.marks, :bone)} bone cubes, {help}"</p>
    </hgroup>
    <div class="row">
      <button class="ghost" on.click={game.dig_again()}>"Dig it again"</button>
      <button class="primary" on.click={open_next()}>"Next block"</button>
    </div>
  </div>
}

fn open_next() {
  game.open(game.notebook.next_to_dig(game.specimen.stone, from: game.specimen.number + 1))
}
