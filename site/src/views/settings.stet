import widgets/dialog
import ../rules/tennis_match { Match }
import ./setup_form { Choices, SetupForm }

pub view Settings(seen: Match, on.choose: Choices, on.close) {
  <dialog.Dialog aria-label="Names and format" on.close={on.close()}>
    <div class="stack">
      <h2>"Names and format"</h2>
      <SetupForm
        initial={Choices { names: seen.names, setup: seen.card.setup }}
        has_entries={not seen.card.entries.is_empty()}
        on.choose={on.choose(value)}
      >
        <button type="button" on.click={on.close()}>"Cancel"</button>
        <button class="primary">"Save"</button>
      </SetupForm>
    </div>
  </dialog.Dialog>
}
