// The screen that's used beside the court. Nothing here changes height during play, so the two big
// buttons stay under the scorer's thumbs.
import icons { Icon }
import ../matches
import ../rules/calls
import ../rules/correction { Correction }
import ../rules/point { Point }
import ../rules/side { Names, Side }
import ../rules/tennis_match { Match }
import ../rules/timeline { Play, Timeline }
import ../voice { Voice }
import ./court { Court }
import ./ending_picker { EndingPicker }
import ./scoreboard { Scoreboard }

pub view Scoring(
  current: Match,
  timeline: Timeline,
  on.correct: Correction,
  on.undo,
  on.set_score,
) {
  (card, names, standing) = (current.card, current.names, timeline.standing)

  <section class="scoring" aria-label="Scoring">
    <div class="stage night">
      <Scoreboard standing={standing} names={names}/>
      <Call timeline={timeline} names={names} is_second_serve={card.is_second_serve}/>
      if not standing.is_decided() { <Court current={current} timeline={timeline}/> }
    </div>
    if not standing.is_decided() {
      <div class="pair">
        for side in Side.all {
          <PointButton
            side={side}
            names={names}
            prize_label={calls.prize_label(standing.score, side)}
          />
        }
      </div>
    }
    <div class="pair minor">
      if not standing.is_decided() {
        <button
          class.armed={card.is_second_serve}
          on.click={matches.change_open(it => it.card.fault())}
        >
          if card.is_second_serve { "Double fault" } else { "Fault" }
        </button>
        <button on.click={on.set_score()}>"Set the score"</button>
      } else {
        <button class="primary" on.click={matches.show(:report)}>"See where it turned"</button>
      }
      <button disabled={not card.can_undo()} on.click={on.undo()}>
        <Icon name={icons.undo_2}/>"Undo"
      </button>
    </div>
    <div class="last-point">
      if timeline.last_play() is some(play) {
        <LastPoint play={play} names={names} on.correct={on.correct(value)}/>
      } else if standing.retired is none {
        <span>"After a point, you can note a winner or an error."</span>
      }
    </div>
  </section>
}

view LastPoint(play: Play, names: Names, on.correct: Correction) {
  <span class="one-line">"{names.as_shown(play.point.winner)} won it by"</span>
  <EndingPicker
    chosen={play.ending()}
    choices={play.possible_endings()}
    loser={names.as_shown(play.point.winner.other())}
    on.pick={on.correct(:change(play.at, :point(Point { ..play.point, ending: value })))}
  />
}

view Call(timeline: Timeline, names: Names, is_second_serve: Bool) {
  live words = if is_second_serve { "Second serve" } else { calls.spoken(timeline, names) }

  task speak {
    run while voice.is_on
    restart on @words

    Voice.say(@words)
  }

  <div class="umpire" role="status">
    <p class="call">{calls.call(timeline, names)}</p>
    <p class="instructions">
      if is_second_serve {
        <span>"Second serve"</span>
      } else {
        for instruction in calls.instructions(timeline, names) {
          <span>
            if instruction.name is some(name) { <b class="name one-line">{name}</b> " " }
            {instruction.words}
          </span>
        }
      }
    </p>
  </div>
}

view PointButton(side: Side, names: Names, prize_label: Str?) {
  <button
    class="point side-{side.name}"
    aria-label="Point to {names.as_typed(side)}"
    on.click={matches.change_open(it => it.card.award(side))}
  >
    <small class.stake={prize_label is not none}>{prize_label else "Point to"}</small>
    <strong class.long={names.as_typed(side).char_count() > 8}>{names.as_shown(side)}</strong>
  </button>
}
