// Groups the points that were played into games.
import ./score { Score }
import ./side { Side, Tally }
import ./timeline { Play }

// A game or a tiebreak, which may still be going on.
pub data Game { plays: List<Play> } where plays.size > 0

pub fn games_of(plays: [Play]) -> List<Game> {
  var games = List<Game>(), start = 0
  for i, play in plays {
    if play.prize() == :point and i < plays.size - 1 { continue }
    games.push(Game { plays: plays[start..i + 1] })
    start = i + 1
  }

  games
}

pub fn Game.start(self) -> read Score { @plays[0].before }

pub fn Game.last(self) -> read Play { @plays[@plays.size - 1] }

pub fn Game.set_number(self) -> Int { @start().sets.total() + 1 }

// Games are numbered within their set.
pub fn Game.number(self) -> Int { @start().games.total() + 1 }

pub fn Game.winner(self) -> Side? {
  if @last().prize() == :point { none } else { @last().point.winner }
}

pub fn Game.is_break(self) -> Bool {
  not @start().is_tiebreak() and @winner() == @start().opener.other()
}

// The games in this set, counting this one if it's finished.
pub fn Game.standing(self) -> Tally {
  if @winner() is some(winner) { @start().games.plus_one(winner) } else { @start().games }
}
