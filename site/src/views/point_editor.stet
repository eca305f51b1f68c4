import widgets/dialog
import ../rules/calls
import ../rules/correction { Correction }
import ../rules/entry { point_number }
import ../rules/point { Ending, Point }
import ../rules/scorecard { Scorecard }
import ../rules/side { Names, Side }
import ../rules/timeline { Play }
import ./ending_picker { EndingPicker }
import ./side_picker { SidePicker }

pub view PointEditor(
  card: Scorecard,
  at: Size,
  point: Point,
  names: Names,
  on.correct: Correction,
  on.add_gap,
  on.close,
) {
  var draft = point

  // A leftover point was never played, so nothing rules out any of its endings.
  live play =
    (card.timeline().steps.get(at)?.as_play()).map(played => Play { ..played, point: @draft })
  live ending = if @play is some(play) { play.ending() } else { @draft.ending }
  live endings = @play?.possible_endings() else Ending.all.map(it => it)

  <dialog.Dialog aria-label="Correct a point" on.close={on.close()}>
    <form on.submit={on.correct(:change(at, :point(Point { ..@draft, ending: @ending })))}>
      <hgroup>
        <h2>"Point {point_number(card.entries, at)}"</h2>
        <p class="situation">
          if @play is some(play) {
            {calls.situation(play.before, names)}
          } else {
            "Left over after the match"
          }
        </p>
      </hgroup>
      <SidePicker
        label="Who won it?"
        names={names}
        side={@draft.winner}
        on.pick={@draft.winner = value}
      />
      <fieldset>
        <legend>"How did it end?"</legend>
        <EndingPicker
          chosen={@ending}
          choices={@endings}
          loser={names.as_shown(@draft.winner.other())}
          on.pick={@draft.ending = value}
        />
      </fieldset>
      if @draft.ending is some(noted) and @ending is none {
        <p class="alert warning">
          "“{noted.label}” doesn’t fit who was serving, so saving drops it."
        </p>
      }
      <label>
        <input type="checkbox" checked={edit @draft.had_fault}/>"The first serve was a fault"
      </label>
      <div class="buttons">
        <button type="button" on.click={on.close()}>"Cancel"</button>
        <button class="primary">"Save"</button>
      </div>
      <fieldset class="miscount">
        <legend>"Miscounted here?"</legend>
        for side in Side.all {
          <button type="button" on.click={on.correct(:insert(at, :point(Point { winner: side })))}>
            "Add a point before it for {names.as_shown(side)}"
          </button>
        }
        if @play is not none {
          <button type="button" on.click={on.add_gap()}>"Add a gap before it"</button>
        }
        <button type="button" on.click={on.correct(:remove(at))}>"Remove this point"</button>
      </fieldset>
    </form>
  </dialog.Dialog>
}
