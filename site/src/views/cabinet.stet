// The fossils that the player has dug out.
import browser
import widgets/dialog
import ../art/canvas { keep_drawn }
import ../art/ending { draw_portrait }
import ../game
import ../rules/fossil { Fossil }
import ../specimen { Specimen }

pub view Cabinet(on.close) {
  finds = game.notebook.finds()

  <dialog.Dialog class="cabinet" aria-label="Your fossils" on.close={on.close()}>
    <h2>"Your fossils"</h2>
    if finds.is_empty() {
      <p class="empty">"The shelves are bare. Finish a block, and its skeleton will stand here."</p>
    }
    <div class="shelves">
      for (specimen, fossil) in finds key specimen.slug() {
        <Exhibit
          specimen={specimen}
          fossil={fossil}
          on.choose={
            game.open(specimen)
            on.close()
          }
        />
      }
    </div>
    <footer><button on.click={on.close()}>"Close"</button></footer>
  </dialog.Dialog>
}

view Exhibit(specimen: Specimen, fossil: Fossil, on.choose) {
  <button class="plain exhibit" on.click={on.choose()}>
    <canvas
      aria-hidden="true"
      on.mount={keep_drawn(element, canvas => draw_portrait(canvas, fossil))}
    ></canvas>
    <i>{specimen.species()}</i>
    <small class="muted">{specimen.title()}</small>
  </button>
}
