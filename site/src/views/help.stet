// How to play.
import browser
import widgets/dialog
import widgets/shortcuts
import ../art/canvas { keep_drawn }
import ../art/flat { Tile, draw_slice }
import ../commands
import ../rules/marks { read_marks }

pub view Help(on.close) {
  <dialog.Dialog class="help" aria-label="How to play" on.close={on.close()}>
    <h2 tabindex="-1" autofocus>"How to play"</h2>
    <p>
      "One curled fossil lies inside the block. Find all its bone, and the rock will crumble away. You never have to guess."
    </p>
    <div class="rules">
      <figure>
        <canvas
          role="img"
          aria-label="A finished slice"
          on.mount={keep_drawn(element, draw_example)}
        ></canvas>
        <figcaption>"This slice reads " <b>"3 2 1"</b></figcaption>
      </figure>
      <ol>
        <li>
          <b>"Every slice matches its numbers."</b>
          " They're the sizes of its separate patches of bone, largest first. Cubes that meet only at a corner aren't joined."
        </li>
        <li>
          <b>"All the bone is one body,"</b>
          " joined face to face. Patches that are apart in one slice meet by way of others."
        </li>
      </ol>
    </div>
    <ul>
      <li>"Each cube is in three slices. Point at it to see it in all three, and in the model."</li>
      <li>
        "Click or drag to mark, and click again to rub out. The right button, or Shift, makes the other mark."
      </li>
      <li>"Cubes with a dot were revealed by the scanner, and can't be changed."</li>
      <li>"A number fades once you've walled in a patch of that size."</li>
      <li>"Auto rock fills a slice with rock as soon as your move makes it match its numbers."</li>
      <li>"With a keyboard, Tab goes to a slice, the arrows move in it, and Space marks."</li>
    </ul>
    <h3>"Trying an idea"</h3>
    <p>
      "Try an idea starts a trial, in which you mark in pencil and your ink stays as it is. Pencil bone is hatched, and pencil rock is a cross. Your oldest pencil mark has a flag: that's the idea. Auto rock's never do. Follow it through, and then end the trial."
    </p>
    <ul>
      <li><b>"Keep"</b> " turns all the pencil to ink. Only ink finishes a block."</li>
      <li><b>"Drop"</b> " rubs out all the pencil."</li>
      <li>
        <b>"Rule it out"</b>
        " rubs out all the pencil, and inks the idea's cube with the opposite mark."
      </li>
      <li>"Hints look only at ink, and stay on show while you try their reasoning in pencil."</li>
    </ul>
    <shortcuts.Sheet commands={commands.all}/>
    <footer><button class="primary" on.click={on.close()}>"Back to the dig"</button></footer>
  </dialog.Dialog>
}

fn draw_example(canvas: HTMLCanvasElement) {
  marks = read_marks("##.. #..# .#.# ....")
  draw_slice(canvas, 4, List.filled_by(marks.size, cube => Tile { cube, mark: marks[cube] }))
}
