import ../rules/calls
import ../rules/side { Names, Side }
import ../rules/standing { SetResult, Standing }

pub view Scoreboard(standing: Standing, names: Names) {
  (score, sets) = (standing.score, standing.sets)

  <ul class="scoreboard" class.crowded={sets.size > 2} aria-label="Scoreboard">
    for side in Side.all {
      <li class="side-{side.name}">
        <span class="name one-line">{names.as_shown(side)}</span>
        if not standing.is_decided() and score.server() == side {
          <span class="ball" role="img" aria-label="serving"></span>
        }
        <span class="figures">
          for i, set in sets key i { <SetFigure set={set} side={side}/> }
          // A retirement leaves the games and points on the board, though nobody is serving.
          if not score.is_won_on_court() {
            if not score.is_match_tiebreak() { <b>"{score.games.get(side)}"</b> }
            <b class="points">{calls.point_figure(score, side)}</b>
          }
        </span>
      </li>
    }
  </ul>
}

view SetFigure(set: SetResult, side: Side) {
  <b class.lost={set.winner() != side}>
    match set.tiebreak {
      some(points) if set.is_match_tiebreak() => "{points.get(side)}"
      some(points) => { "{set.games.get(side)}" <sup>"{points.get(side)}"</sup> }
      none => "{set.games.get(side)}"
    }
  </b>
}
