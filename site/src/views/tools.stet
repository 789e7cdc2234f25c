// The controls under the model, and a line that says how the dig is going.
import icons { Icon }
import widgets/dialog
import ../game
import ../rules/dig { Dig }
import ../words

pub view Tools(dig: Dig) {
  action ask_to_start_over() {
    skip if running

    detail = "This clears all your marks on this block."
    if await dialog.confirm(
      "Start over?",
      detail: detail,
      accept: "Start over",
      is_destructive: true,
    ) {
      game.start_over()
    }
  }

  <div class="tools">
    <div class="message" role="status">
      <p>
        {words.status(dig, game.advice)}
        if game.advice is some(:hint(hint)) {
          <span class.withheld={game.is_reason_in_doubt}>" {words.reason(dig, hint)}"</span>
        }
      </p>
      if game.advice is not none and words.verdict(dig) is some(verdict) {
        <p><strong>{verdict}</strong></p>
      }
    </div>
    <div class="buttons">
      <div class="segmented" role="group" aria-label="Mark cubes as">
        <button aria-pressed={game.tool == :bone} on.click={game.choose_tool(:bone)}>
          <i class="bone"></i>"Bone"
        </button>
        <button aria-pressed={game.tool == :rock} on.click={game.choose_tool(:rock)}>
          <i class="rock"></i>"Rock"
        </button>
      </div>
      <button
        class="ghost icon"
        aria-label="Undo"
        data-tip="Undo"
        disabled={not game.can_undo}
        on.click={game.undo()}
      >
        <Icon name={icons.undo_2}/>
      </button>
      <button
        class="ghost icon"
        aria-label="Redo"
        data-tip="Redo"
        disabled={not game.can_redo}
        on.click={game.redo()}
      >
        <Icon name={icons.redo_2}/>
      </button>
      <button
        class="ghost icon start-over"
        aria-label="Start over"
        data-tip="Start over"
        disabled={dig.is_untouched()}
        on.click={ask_to_start_over()}
      >
        <Icon name={icons.eraser}/>
      </button>
      <button class="primary help" on.click={game.ask_for_help()}>
        match game.advice {
          none => { <Icon name={icons.lightbulb}/> "Hint" }
          some(:hint(hint)) => "Mark {hint.mark.name}"
          some(:mistakes(_)) => "Rub out"
        }
      </button>
    </div>
    <div class="modes">
      <TrialButtons dig={dig}/>
      <label class="auto-rock">
        <input
          type="checkbox"
          role="switch"
          checked={game.has_auto_rock}
          on.change={game.set_auto_rock(checked)}
        />
        "Auto rock"
      </label>
    </div>
  </div>
}

// Each of these buttons goes when it's pressed, and the tabindex keeps the focus here.
view TrialButtons(dig: Dig) {
  <div class="trial" role="group" aria-label="Trial" tabindex="-1">
    if dig.has_trial {
      <b><Icon name={icons.pencil}/><span>"In pencil"</span></b>
      <button disabled={dig.pencil.is_empty()} on.click={game.keep_trial()}>"Keep"</button>
      <button on.click={game.drop_trial()}>"Drop"</button>
      <button disabled={dig.idea() is none} on.click={game.rule_out_idea()}>"Rule it out"</button>
    } else {
      <button on.click={game.start_trial()}><Icon name={icons.pencil}/>"Try an idea"</button>
    }
  </div>
}
