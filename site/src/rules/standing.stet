// All that the scoreboard shows: the score, and how each finished set ended.
import ./score { Score }
import ./side { Side, Tally }

// A finished set. A match tiebreak counts as a set that was won by one game to none.
pub data SetResult { games: Tally, tiebreak: Tally? = none }

pub fn SetResult.winner(self) -> Side {
  if @games.player > @games.opponent { :player } else { :opponent }
}

pub fn SetResult.is_match_tiebreak(self) -> Bool { @games.total() == 1 }

pub data Standing { score: Score, sets: List<SetResult> = [] }

// The standing once `side` has won the next point.
pub fn Standing.after(self, side: Side) -> Standing {
  score = @score.after(side)
  if score.sets == @score.sets { return Standing { score, sets: @sets } }

  finished = SetResult {
    games: @score.games.plus_one(side),
    tiebreak: if @score.is_tiebreak() { @score.points.plus_one(side) } else { none },
  }

  Standing { score, sets: @sets + [finished] }
}
