import ../rules/side { Names, Side }

pub view SidePicker(label: Str, names: Names, side: Side, on.pick: Side) {
  <fieldset>
    <legend>{label}</legend>
    <div class="names">
      for choice in Side.all {
        <button
          type="button"
          class="pick side-{choice.name}"
          aria-pressed={side == choice}
          on.click={on.pick(choice)}
        >
          <span class="one-line">{names.as_shown(choice)}</span>
        </button>
      }
    </div>
  </fieldset>
}
