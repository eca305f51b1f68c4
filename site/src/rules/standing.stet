// Where a match stands: the score, how each finished set ended, and whether anyone has retired.
import ./rulebook { is_in_play }
import ./score { Score }
import ./scoreline { Misfit, Scoreline }
import ./side { Side, Tally }

// A finished set. A match tiebreak counts as a set that was won by one game to none. A tiebreak
// that ended unseen has no points.
pub data SetResult { games: Tally, tiebreak: Tally? = none }

pub fn SetResult.winner(self) -> Side {
  if @games.player > @games.opponent { :player } else { :opponent }
}

pub fn SetResult.is_match_tiebreak(self) -> Bool { @games.total() == 1 }

// Only a tiebreak wins a set by one game. The games show that even if it wasn't seen.
fn SetResult.ended_in_tiebreak(self) -> Bool { @games.lead(@winner()) == 1 }

pub data Standing { score: Score, sets: List<SetResult> = [], retired: Side? = none }

// Who has the match: by winning it on court, or by the other's retirement at an unfinished score.
pub fn Standing.decided_for(self) -> Side? {
  if @retired is some(side) { side.other() } else { @score.winner_on_court() }
}

pub fn Standing.is_decided(self) -> Bool { @decided_for() is not none }

pub fn Standing.after_retirement(take self, side: Side) -> Standing {
  if @is_decided() { self } else { Standing { ..self, retired: side } }
}

// The standing once `side` has won the next point.
pub fn Standing.after(take self, side: Side) -> Standing {
  if @is_decided() { return self }

  score = @score.after(side)
  if score.sets == @score.sets { return Standing { score, sets: @sets } }

  finished = SetResult {
    games: @score.games.plus_one(side),
    tiebreak: if @score.is_tiebreak() { @score.points.plus_one(side) } else { none },
  }

  Standing { score, sets: @sets + [finished] }
}

// The score as the players would state it. To them, every deuce is the same.
pub fn Standing.scoreline(self) -> Scoreline {
  (points, is_tiebreak) = (@score.points, @score.is_tiebreak())
  repeats = if is_tiebreak { 0 } else { max(0, min(points.player, points.opponent) - 3) }
  Scoreline(
    @sets.map(set => set.games) + [@score.games],
    points: Tally { player: points.player - repeats, opponent: points.opponent - repeats },
    is_tiebreak: is_tiebreak,
  )
}

// The format allows `line`, and it takes back no finished set or game.
pub spec fn Standing.can_reach(self, line: Scoreline) -> Bool {
  games = line.sets.get(@sets.size) else Tally {}
  is_in_play(@score)
    and @retired is none
    and line.is_allowed(@score.format)
    and @sets.size <= line.sets.size
    and every i, set in @sets { line.sets[i] == set.games }
    and every side: Side { games.get(side) >= @score.games.get(side) }
}

// Why unseen play can't lead from here to `line`, or none if it fits.
pub fn Standing.misfit(self, line: Scoreline) -> Misfit? {
  claim (result is none) == @can_reach(line)
  claim never panics

  if @is_decided() { return :past_the_end }
  if line.misfit(@score.format) is some(misfit) { return misfit }
  for i, set in @sets {
    if line.sets.get(i) != set.games { return :changes_set(i, set.games) }
  }

  games = line.sets.get(@sets.size) else Tally {}
  if games.player < @score.games.player or games.opponent < @score.games.opponent {
    return :takes_back_game(@sets.size, @score.games)
  }

  none
}

// The standing after unseen play that ends at `line`, or none if that doesn't fit.
pub fn Standing.skipped_to(self, line: Scoreline) -> Standing? {
  claim (result is not none) == @can_reach(line)

  if @misfit(line) is not none { return none }

  // A tiebreak counts as one game.
  unseen_games =
    line.sets[@sets.size..].sum(games => games.player + games.opponent) - @score.games.total()
  opener = if unseen_games % 2 == 0 { @score.opener } else { @score.opener.other() }
  unseen_sets = line.finished_sets(@score.format)[@sets.size..]
  Standing {
    score: line.score(@score.format, opener),
    sets: @sets + unseen_sets.map(games => SetResult { games }),
  }
}

// Whether the players change ends on reaching this score, however they got here.
pub fn Standing.is_change_of_ends(self) -> Bool {
  played = @score.points.total()
  if @is_decided() { return false }
  if played > 0 { return @score.game_kind().changes_ends_at(played) }
  if @score.games.total() > 0 { return @score.games.total() % 2 == 1 }
  @sets.last() is some(set) and set.games.total() % 2 == 1
}

// How often the players have changed ends, going by the score alone. That can't say how long a
// finished tiebreak was, so each is taken to have had the usual one change.
pub fn Standing.likely_changes_of_ends(self) -> Int {
  @sets.sum(set => set.games.total().ceil_div(2))
    + @sets.count(set => set.ended_in_tiebreak())
    + @score.games.total().ceil_div(2)
    + @score.changes_of_ends_in_game()
}
