import icons { Icon }
import ../rules/calls
import ../rules/figures { break_chances, won_by }
import ../rules/games { Game, games_of }
import ../rules/side { Names, Side }
import ../rules/timeline { Timeline }

pub view BreakChances(timeline: Timeline, names: Names) {
  live games = games_of(timeline.steps)

  <section class="panel breaks">
    <h2>"Break chances"</h2>
    for side in Side.all {
      taken = won_by(side, break_chances(side, timeline.plays))
      <div class="side-{side.name}">
        <p>
          <b>{names.as_shown(side)}</b>
          if taken.out_of == 0 { " had none" } else { " took {taken.count} of {taken.out_of}" }
        </p>
        <ul>
          for i, game in @games key i { <ChancesInGame game={game} side={side}/> }
        </ul>
      </div>
    }
  </section>
}

view ChancesInGame(game: Game, side: Side) {
  chances = break_chances(side, game.plays())

  if not chances.is_empty() {
    <li>
      <small>"Set {game.set_number()}, game {game.number()}"</small>
      for play in chances {
        is_taken = play.point.winner == side
        label = "{if is_taken { "Taken" } else { "Missed" }} at {calls.points_text(play.before)}"
        <span class="chance" class.taken={is_taken} role="img" aria-label={label}>
          <Icon name={if is_taken { icons.check } else { icons.x }}/>
        </span>
      }
    </li>
  }
}
