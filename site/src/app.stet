import icons { Icon }
import widgets/dialog
import widgets/tooltips
import ./commands
import ./game
import ./scrolling
import ./views/cabinet { Cabinet }
import ./views/help { Help }
import ./views/model { Model }
import ./views/picker { Picker }
import ./views/plaque { Plaque }
import ./views/slices { Slices }
import ./views/tools { Tools }

// Nothing on the page clears a block that's being dug unless the player has agreed to it.
claim before game.start_over() { dialog.confirm returned true }

view Page() {
  var shows_cabinet = false
  var shows_help = false

  <div class="page dark" on.mount={scrolling.watch()} on.keydown={commands.press(event)}>
    <header>
      <h1>"The Fossil in Slices"</h1>
      <Picker/>
      <button class="ghost" aria-label="Cabinet" on.click={@shows_cabinet = true}>
        <Icon name={icons.bone}/><span class="wide-only">"Cabinet"</span>
      </button>
      <button class="ghost" aria-label="How to play" on.click={@shows_help = true}>
        <Icon name={icons.book_open}/><span class="wide-only">"How to play"</span>
      </button>
    </header>
    <main>
      if game.dig is some(dig) {
        <div class="bench">
          <Model/>
          <div class="panel" class.in-trial={dig.has_trial}>
            if game.is_finished { <Plaque dig={dig}/> } else { <Tools dig={dig}/> }
          </div>
        </div>
        <Slices dig={dig}/>
      } else {
        <p class="scanning" role="status">"Scanning {game.specimen.title()}…"</p>
      }
    </main>
    if @shows_cabinet { <Cabinet on.close={@shows_cabinet = false}/> }
    if @shows_help { <Help on.close={@shows_help = false}/> }
    <dialog.ConfirmDialog/>
    <tooltips.Tooltips/>
  </div>
}
