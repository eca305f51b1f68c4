// Groups the points that were played into games. A gap goes with the game in which it begins.
import ./score { Score }
import ./side { Side, Tally }
import ./timeline { Play, Step }

// A game or a tiebreak, which may still be going on.
pub data Game { steps: List<Step> } where steps.size > 0

pub fn games_of(steps: [Step]) -> List<Game> {
  var games = List<Game>(), start = 0
  for i, step in steps {
    if steps.get(i + 1) is some(next) and next.before().is_same_game(step.before()) { continue }
    games.push(Game { steps: steps[start..i + 1] })
    start = i + 1
  }

  games
}

pub fn Game.start(self) -> Score { @steps[0].before() }

pub fn Game.plays(self) -> List<Play> { @steps.filter_map(step => step.as_play()) }

pub fn Game.set_number(self) -> Int { @start().sets.total() + 1 }

// Games are numbered within their set.
pub fn Game.number(self) -> Int { @start().games.total() + 1 }

// That's none unless the game's last point was recorded.
pub fn Game.winner(self) -> Side? {
  last = try @steps[@steps.size - 1].as_play()
  if last.prize() == :point { none } else { last.point.winner }
}

pub fn Game.is_break(self) -> Bool {
  not @start().is_tiebreak() and @winner() == @start().opener.other()
}

// The games in this set, counting this one if it's finished.
pub fn Game.games_after(self) -> Tally {
  if @winner() is some(winner) { @start().games.plus_one(winner) } else { @start().games }
}
