import ./game
import ./views/slices { Slices }

view Page() {
  <div class="page dark">
    <header><h1>"The Fossil in Slices"</h1></header>
    <main>
      if game.dig is some(dig) {
        <Slices dig={dig}/>
      } else {
        <p class="scanning" role="status">"Scanning {game.specimen.title()}…"</p>
      }
    </main>
  </div>
}
