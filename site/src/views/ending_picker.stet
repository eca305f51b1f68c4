import ../rules/point { Ending }

// Pressing the chosen ending again clears it.
pub view EndingPicker(chosen: Ending?, choices: [Ending], on.pick: Ending?) {
  <div class="endings" role="group" aria-label="How the point ended">
    for ending in choices {
      <button
        type="button"
        aria-pressed={chosen == ending}
        on.click={on.pick(if chosen == ending { none } else { ending })}
      >
        {ending.label}
      </button>
    }
  </div>
}
