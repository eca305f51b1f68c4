import unicode
import ../rules/format { FinalSet, Format, Preset, SetKind }
import ../rules/side { Names, Pair }
import ../rules/timeline { Setup }
import ./side_picker { SidePicker }

pub data Choices { names: Names = Names("", ""), setup: Setup = Setup {} }

table set_label(kind: SetKind) -> Str {
  :standard => "6 games, tiebreak at 6–6"
  :short    => "4 games, tiebreak at 4–4"
  :fast4    => "4 games, short tiebreak at 3–3"
  :pro      => "8 games, tiebreak at 8–8"
}

table final_set_label(final_set: FinalSet) -> Str {
  :ordinary           => "An ordinary set"
  :with_long_tiebreak => "A set whose tiebreak goes to 10"
  :tiebreak_to_10     => "Just a tiebreak to 10"
  :tiebreak_to_7      => "Just a tiebreak to 7"
}

fn name_or(typed: Str, fallback: Str) -> Text {
  name = unicode.trim(typed)
  if name.is_empty() { fallback } else { name }
}

// The children are the form's buttons.
pub view SetupForm(
  initial: Choices,
  has_entries: Bool = false,
  on.choose: Choices,
  children: view(),
) {
  var typed = Pair {
    player: Text(initial.names.as_typed(:player)),
    opponent: Text(initial.names.as_typed(:opponent)),
  }

  var setup = initial.setup
  live names = Names(name_or(@typed.player, "Player"), name_or(@typed.opponent, "Opponent"))
  live names_clash =
    unicode.name_key(@names.as_typed(:player)) == unicode.name_key(@names.as_typed(:opponent))

  <form on.submit={if not @names_clash { on.choose(Choices { names: @names, setup: @setup }) }}>
    <div class="names">
      <label>
        "Your player" <input placeholder="Player" maxlength="24" value={edit @typed.player}/>
      </label>
      <label>
        "Their opponent" <input placeholder="Opponent" maxlength="24" value={edit @typed.opponent}/>
      </label>
    </div>
    if @names_clash {
      <p class="alert warning" role="alert">"Add an initial, so that you can tell them apart."</p>
    }
    <SidePicker
      label="Who serves first?"
      names={@names}
      side={@setup.first_server}
      on.pick={@setup.first_server = value}
    />
    // This moves no game's end, so no preview will say what it does.
    if has_entries and @setup.first_server != initial.setup.first_server {
      <p class="alert warning" role="alert">
        "This swaps who served every point so far, so holds become breaks and breaks become holds."
      </p>
    }
    <FormatFields format={edit @setup.format}/>
    <footer>children()</footer>
  </form>
}

view FormatFields(edit format: Format) {
  <label>
    "Format"
    <select
      value={@format.preset()}
      on.change={if value is some(preset) { @format = preset.format }}
    >
      for preset in Preset.all {
        <option value={preset.name}>{preset.label}</option>
      }
      if @format.preset() is none { <option value="">{@format.label()}</option> }
    </select>
  </label>
  <p class="muted description">{@format.description()}</p>
  <details>
    <summary>"Adjust the rules"</summary>
    <div class="stack">
      <label>
        "Sets"
        <select value={edit @format.sets_to_win}>
          <option value="1">"One"</option>
          <option value="2">"Best of three"</option>
          <option value="3">"Best of five"</option>
        </select>
      </label>
      <label>
        "Each set"
        <select value={edit @format.set_kind}>
          for kind in SetKind.all { <option value={kind.name}>{set_label(kind)}</option> }
        </select>
      </label>
      <label>
        "Final set"
        <select value={edit @format.final_set}>
          for kind in FinalSet.all {
            <option value={kind.name}>{final_set_label(kind)}</option>
          }
        </select>
      </label>
      <label>
        <input type="checkbox" role="switch" checked={edit @format.is_no_ad}/>"No-ad games"
      </label>
    </div>
  </details>
}
