import ../rules/direction { unmarked }
import ../rules/point { Ending }

// Pressing the chosen ending again clears it. A bare "Error" would read as the winner's own.
pub view EndingPicker(chosen: Ending?, choices: [Ending], loser: Str, on.pick: Ending?) {
  <div class="endings" role="group" aria-label="How the point ended">
    for ending in choices {
      <button
        type="button"
        aria-label={if ending == :error { "{unmarked(loser)}’s error" } else { ending.label }}
        aria-pressed={chosen == ending}
        on.click={on.pick(if chosen == ending { none } else { ending })}
      >
        if ending == :error {
          <span><span class="one-line">{loser}</span>"’s error"</span>
        } else {
          {ending.label}
        }
      </button>
    }
  </div>
}
