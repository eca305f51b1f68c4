// Corrections of gaps. Each score has to fit the one before its place in the record.
import ../rules/correction { Correction }
import ../rules/entry { Gap, point_number }
import ../rules/scorecard { Scorecard }
import ../rules/scoreline { Scoreline }
import ../rules/side { Names }
import ../rules/timeline { replay }
import ./score_form { ScoreForm }

pub view GapEditor(
  card: Scorecard,
  at: Size,
  gap: Gap,
  names: Names,
  on.correct: Correction,
  on.close,
) {
  live before = replay(card.setup, card.entries[..at]).standing

  fn save(line: Scoreline) {
    if line == gap.reached { return on.close() }
    on.correct(:change(at, :gap(Gap { ..gap, reached: line })))
  }

  <ScoreForm
    title="Change the gap"
    before={@before}
    initial={gap.reached}
    are_points_stated={true}
    names={names}
    on.save={save(value.line)}
    on.close={on.close()}
  >
    <button type="button" on.click={on.correct(:remove(at))}>"Remove this gap"</button>
  </ScoreForm>
}

pub view GapAdder(card: Scorecard, at: Size, names: Names, on.correct: Correction, on.close) {
  live before = replay(card.setup, card.entries[..at]).standing

  fn save(line: Scoreline) {
    if line == @before.scoreline() { return on.close() }
    on.correct(:insert(at, :gap(Gap { reached: line })))
  }

  <ScoreForm
    title="Set the score before point {point_number(card.entries, at)}"
    before={@before}
    initial={@before.scoreline()}
    names={names}
    on.save={save(value.line)}
    on.close={on.close()}
  />
}
