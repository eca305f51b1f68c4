// The form in which a score is stated. Each figure takes one tap, so a phone needs no keyboard.
import widgets/dialog
import ../rules/calls
import ../rules/direction { unmarked }
import ../rules/draft { Draft, refusal }
import ../rules/scoreline { Scoreline }
import ../rules/side { Count, Names, Side, Tally }
import ../rules/standing { Standing }
import ./side_picker { SidePicker }

pub data Stated { line: Scoreline, swaps_server: Bool }

// `before` is where the unseen play begins, and only a score that fits it can be saved. Unless
// the initial points were stated, new games reset them. The children are any further buttons.
pub view ScoreForm(
  title: Str,
  before: Standing,
  initial: Scoreline,
  names: Names,
  are_points_stated: Bool = false,
  can_choose_server: Bool = false,
  on.save: Stated,
  on.close,
  children: view() = view() {},
) {
  var entered = Draft(initial, are_points_stated: are_points_stated)
  var chosen_server: Side? = none
  live line = @entered.scoreline(before.score.format)
  live reached = before.skipped_to(@line)?.score
  live usual_server = if @reached is some(score) and not score.is_won_on_court() {
    some(score.server())
  } else {
    none
  }

  fn save() {
    if @reached is none { return }
    swaps_server = @usual_server is some(usual) and @chosen_server == usual.other()
    on.save(Stated { line: @line, swaps_server })
  }

  format = before.score.format
  (start, points) = (@entered.game_start(format), @entered.points(format))

  <dialog.Dialog class="score-form" aria-label={title} on.close={on.close()}>
    <form on.submit={save()}>
      <h2>{title}</h2>
      for set in 0..@entered.sets_shown(format) {
        if format.is_match_tiebreak(set) {
          <MatchTiebreak names={names} games={edit @entered.games[set]}/>
        } else {
          <Counts
            label="Set {set + 1} games"
            most={format.set_kind.tiebreak_at + 1}
            names={names}
            tally={@entered.games[set]}
            on.pick={@entered.games[set] = value}
          />
        }
      }
      if start.is_tiebreak() {
        // A tiebreak can go on for ever, so there's always one more to choose.
        most = max(start.game_kind().target, max(points.player, points.opponent) + 1)
        <Counts
          label="Tiebreak points"
          most={most}
          names={names}
          tally={points}
          on.pick={@entered.set_points(format, value)}
        />
      } else if not start.is_won_on_court() {
        <Counts
          label="Points in this game"
          most={4}
          is_game={true}
          names={names}
          tally={points}
          on.pick={@entered.set_points(format, value)}
        />
      }
      <div class="outcome">
        if before.misfit(@line) is some(misfit) {
          <p class="alert warning" role="alert">{refusal(misfit)}</p>
        } else if @reached?.winner_on_court() is some(winner) {
          <p role="status">"{names.as_shown(winner)} wins the match."</p>
        } else if @usual_server is some(usual) {
          if can_choose_server {
            <SidePicker
              label="Who’s serving?"
              names={names}
              side={@chosen_server else usual}
              on.pick={@chosen_server = value}
            />
          } else {
            <p role="status">"{names.as_shown(usual)} is serving."</p>
          }
        }
        <div class="buttons">
          children()
          <button type="button" on.click={on.close()}>"Cancel"</button>
          <button class="primary">"Save"</button>
        </div>
      </div>
    </form>
  </dialog.Dialog>
}

view Counts(
  label: Str,
  most: Int,
  is_game: Bool = false,
  names: Names,
  tally: Tally,
  on.pick: Tally,
) {
  fn pick(side: Side, count: Count) {
    var picked = tally
    picked.set(side, count)
    on.pick(picked)
  }

  <fieldset class="counts">
    <legend>{label}</legend>
    for side in Side.all {
      <div class="line side-{side.name}">
        <span class="one-line">{names.as_shown(side)}</span>
        <div class="choices">
          // A gap from another format can have more games than this one offers.
          for count in 0..=max(most, tally.get(side)) {
            figure = if is_game { calls.stated_figure(count) } else { "{count}" }
            <Choice
              group="{label}, {names.as_typed(side)}"
              text={figure}
              is_chosen={tally.get(side) == count}
              on.choose={pick(side, count)}
            />
          }
        </div>
      </div>
    }
  </fieldset>
}

view MatchTiebreak(names: Names, edit games: Tally) {
  <fieldset class="counts">
    <legend>"Match tiebreak"</legend>
    <div class="choices">
      <Choice
        group="Match tiebreak"
        text="In play"
        is_chosen={@games == Tally {}}
        on.choose={@games = Tally {}}
      />
      for side in Side.all {
        won = Tally {}.plus_one(side)
        <Choice
          group="Match tiebreak"
          text="{names.as_shown(side)} won"
          is_chosen={@games == won}
          on.choose={@games = won}
        />
      }
    </div>
  </fieldset>
}

view Choice(group: Str, text: Str, is_chosen: Bool, on.choose) {
  <label class="choice" class.chosen={is_chosen}>
    <input
      type="radio"
      name="score-{group}"
      aria-label="{group}: {unmarked(text)}"
      checked={is_chosen}
      on.change={on.choose()}
    />
    {text}
  </label>
}
