import widgets/dialog
import ../rules/side { Names, Side }

pub view RetirementForm(names: Names, on.retire: Side, on.close) {
  <dialog.Dialog aria-label="Who retired?" on.close={on.close()}>
    <div class="stack">
      <hgroup>
        <h2>"Who retired?"</h2>
        <p>"The other player wins, whoever was ahead."</p>
      </hgroup>
      <div class="players">
        for side in Side.all {
          <button class="side-{side.name}" on.click={on.retire(side)}>
            "{names.as_shown(side)} retired"
          </button>
        }
      </div>
      <div class="buttons"><button autofocus on.click={on.close()}>"Cancel"</button></div>
    </div>
  </dialog.Dialog>
}

pub view RetirementEditor(name: Str, on.remove, on.close) {
  <dialog.Dialog aria-label="Correct the retirement" on.close={on.close()}>
    <div class="stack">
      <h2>"{name} retired"</h2>
      <div class="buttons">
        <button on.click={on.remove()}>"Remove this retirement"</button>
        <button autofocus on.click={on.close()}>"Cancel"</button>
      </div>
    </div>
  </dialog.Dialog>
}
