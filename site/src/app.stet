import widgets/tooltips
import ./commands
import ./game
import ./views/model { Model }
import ./views/picker { Picker }
import ./views/plaque { Plaque }
import ./views/slices { Slices }
import ./views/tools { Tools }

view Page() {
  <div class="page dark" on.keydown={commands.press(event)}>
    <header>
      <h1>"The Fossil in Slices"</h1>
      <Picker/>
    </header>
    <main>
      if game.dig is some(dig) {
        <div class="bench">
          <Model/>
          <div class="panel">
            if game.is_finished { <Plaque dig={dig}/> } else { <Tools dig={dig}/> }
          </div>
        </div>
        <Slices dig={dig}/>
      } else {
        <p class="scanning" role="status">"Scanning {game.specimen.title()}…"</p>
      }
    </main>
    <tooltips.Tooltips/>
  </div>
}
