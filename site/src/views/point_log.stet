// Everything that's recorded, game by game. Each is a button that opens it for correction.
import widgets/dialog
import ../edits
import ../rules/calls
import ../rules/entry { Gap, Retirement, entries_text, point_number }
import ../rules/games { Game, games_of }
import ../rules/point { Ending, Point }
import ../rules/scorecard { Scorecard }
import ../rules/side { Names }
import ../rules/timeline { Play, Timeline }

pub view PointLog(card: Scorecard, timeline: Timeline, names: Names, on.open: Size) {
  live newest_first = games_of(timeline.steps).reversed()
  live sets_begun = @newest_first.first()?.set_number() else 0

  standing = timeline.standing

  <div class="log">
    if not card.leftovers().is_empty() {
      <Leftovers card={card} names={names} on.open={on.open(value)}/>
    }
    if @newest_first.is_empty() {
      <p class="panel muted">"No points yet. They’ll be listed here as you score them."</p>
    } else {
      <p class="muted">
        "Tap a point to correct it. Each shows who won it and the score that followed, with the "
        "server’s first. In a tiebreak, {names.as_shown(:player)}’s is always first. The latest game is at the top."
      </p>
    }
    for set_number in reverse 1..=@sets_begun {
      games = @newest_first.filter(it => it.set_number() == set_number)
      if games.is_empty() { continue }
      <section class="panel">
        <h2>"Set {set_number}"</h2>
        for game in games key game.number() {
          <GameRow
            game={game}
            is_in_play={not standing.is_decided() and game.start().is_same_game(standing.score)}
            names={names}
            on.open={on.open(value)}
          />
        }
      </section>
    }
  </div>
}

fn outcome(game: Game, names: Names) -> Text {
  if game.steps.last() is some(:stop(_)) { return "Play stopped" }
  winner = game.winner() else return "Ended unseen"
  verb = if game.start().is_tiebreak() { "won" } else if game.is_break() { "broke" } else { "held" }
  if game.start().is_match_tiebreak() { return "{names.as_shown(winner)} {verb}" }
  "{names.as_shown(winner)} {verb} for {calls.tally_text(game.games_after(), winner)}"
}

fn score_reached(play: Play) -> Text {
  match play.prize() {
    :point if play.before.is_tiebreak() => calls.tally_text(play.after().points, :player)
    :point => calls.points_text(play.after())
    :game => "Game"
    :set => "Set"
    :whole_match => "Match"
  }
}

// A bare "Error" under the winner's name would read as if it were theirs.
fn note(ending: Ending) -> Str {
  if ending == :error { "Opp. error" } else { ending.label }
}

view GameRow(game: Game, is_in_play: Bool, names: Names, on.open: Size) {
  <div class="game">
    <h3>
      <small>"{calls.game_name(game.start())} "</small>
      if is_in_play { "In play" } else { {outcome(game, names)} }
    </h3>
    <div class="chips">
      for step in game.steps key step.at() {
        match step {
          :play(play) => <PointChip
            number={play.index + 1}
            point={play.point}
            caption={score_reached(play)}
            names={names}
            is_note_void={play.ending() != play.point.ending}
            on.open={on.open(play.at)}
          />
          :skip(skip) => <GapChip
            gap={skip.gap}
            names={names}
            is_struck_out={skip.is_struck_out}
            on.open={on.open(skip.at)}
          />
          :stop(stop) => <RetirementChip
            retirement={stop.retirement}
            names={names}
            on.open={on.open(stop.at)}
          />
        }
      }
    </div>
  </div>
}

view PointChip(
  number: Int,
  point: Point,
  caption: Str,
  names: Names,
  is_note_void: Bool = false,
  on.open,
) {
  <button
    id="point-{number}"
    class="plain point-chip side-{point.winner.name}"
    on.click={on.open()}
  >
    <span class="sr-only">"Point {number}: "</span>
    <span class="winner one-line">"{names.as_shown(point.winner)} "</span>
    <b>"{caption} "</b>
    if point.had_fault and (is_note_void or point.ending != :double_fault) {
      <small>"2nd serve "</small>
    }
    if point.ending is some(ending) {
      <small>
        if is_note_void { <del>{ending.label}</del> } else { {note(ending)} }
      </small>
    }
  </button>
}

view GapChip(gap: Gap, names: Names, is_struck_out: Bool = false, on.open) {
  score = calls.scoreline_text(gap.reached)

  <button class="plain gap-chip" on.click={on.open()}>
    if is_struck_out {
      <del>"Gap to {score}"</del>
      <small>
        " Struck out, since it doesn’t fit. {names.as_shown(:player)}’s score is first."
      </small>
    } else {
      <strong>"Gap to {score}"</strong>
      <small>" Not seen. {names.as_shown(:player)}’s score is first."</small>
    }
  </button>
}

view RetirementChip(retirement: Retirement, names: Names, on.open) {
  <button class="plain retirement-chip side-{retirement.side.name}" on.click={on.open()}>
    <strong>"{names.as_shown(retirement.side)} retired"</strong>
  </button>
}

view Leftovers(card: Scorecard, names: Names, on.open: Size) {
  live count = card.leftovers().size

  action ask_to_discard(seen: Scorecard) {
    skip if running

    question = "Discard {entries_text(seen.leftovers(), prefix: "leftover ")}?"
    if await dialog.confirm(question, accept: "Discard", is_destructive: true) {
      edits.discard_leftovers(seen)
    }
  }

  <section class="panel leftovers">
    <h2>"{entries_text(card.leftovers())} left over"</h2>
    <p>
      "The corrected match ends before these were recorded, which may mean that another point is "
      "still wrong. They’re in none of the figures, and will count again if a correction reopens the match."
    </p>
    <div class="chips">
      for at in card.entries.size - @count..card.entries.size {
        number = point_number(card.entries, at)
        match card.entries[at] {
          :point(point) => <PointChip
            number={number}
            point={point}
            caption="#{number}"
            names={names}
            on.open={on.open(at)}
          />
          :gap(gap) => <GapChip gap={gap} names={names} on.open={on.open(at)}/>
          :retirement(retirement) => <RetirementChip
            retirement={retirement}
            names={names}
            on.open={on.open(at)}
          />
        }
      }
    </div>
    <div><button on.click={ask_to_discard(card)}>"Discard leftovers"</button></div>
  </section>
}
