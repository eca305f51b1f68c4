// A score as someone states it, and whether a format allows it.
import json { Json }
import ./format { Format }
import ./rulebook { is_in_fast4_tiebreak, is_in_tiebreak, set_ends_at, set_goes_on, takes_game }
import ./score { Score }
import ./side { Side, Tally }

// The games of each set that has begun, and the points of the game in play in the last of them. It
// doesn't say which sets are finished, since a new format can change that. It does say whether the
// points are a tiebreak's, so that no format reads 30–15 as 2–1.
pub type Scoreline {
  pub readonly sets: List<Tally>,
  pub readonly points: Tally,
  pub readonly is_tiebreak: Bool,
}

pub Scoreline is Json

// Why a score can't be set. Sets are counted from 0.
pub type Misfit =
  | impossible_set(Tally)
  | impossible_match_tiebreak
  | unfinished_set(Size)
  | past_the_end
  | impossible_points
  | no_advantage
  | changes_set(Size, Tally)
  | takes_back_game(Size, Tally)

pub type SetState = open | won | impossible

// A set or a tiebreak in which nothing has been played is left out, so that each score is written
// in just one way.
pub fn Scoreline.new(
  sets: [Tally],
  points: Tally = Tally {},
  is_tiebreak: Bool = false,
) -> Scoreline {
  if points != Tally {} { return Scoreline { sets, points, is_tiebreak } }
  last_begun = sets.find_last_where(games => games != Tally {}) else -1
  Scoreline { sets: sets[..last_begun + 1], points, is_tiebreak: false }
}

pub fn set_state(format: Format, set_index: Int, games: Tally) -> SetState {
  claim (result == :open) == set_goes_on(format, set_index, games.player, games.opponent)
  claim (result == :won) == set_ends_at(format, set_index, games)

  (most, fewest) = (max(games.player, games.opponent), min(games.player, games.opponent))
  if format.is_match_tiebreak(set_index) {
    return if most == 0 { :open } else if (most, fewest) == (1, 0) { :won } else { :impossible }
  }

  kind = format.set_kind
  lead = most - fewest
  if most == kind.games and lead >= 2 { return :won }
  if most == kind.tiebreak_at + 1 and lead is 1 | 2 { return :won }
  if most <= kind.tiebreak_at { :open } else { :impossible }
}

pub fn sets_won(finished: [Tally]) -> Tally {
  Tally {
    player: finished.count(games => games.player > games.opponent),
    opponent: finished.count(games => games.player < games.opponent),
  }
}

pub fn decide_the_match(format: Format, finished: [Tally]) -> Bool {
  won = sets_won(finished)
  max(won.player, won.opponent) >= format.sets_to_win
}

pub fn Scoreline.finished_sets(self, format: Format) -> [Tally] {
  last = @sets.size - 1
  if last >= 0 and set_state(format, last, @sets[last]) != :won { @sets[..last] } else { @sets }
}

pub fn Scoreline.score(self, format: Format, opener: Side) -> Score {
  finished = @finished_sets(format)
  games = @sets.get(finished.size) else Tally {}
  Score.stated(format, sets_won(finished), games, @points, opener)
}

pub spec fn Scoreline.has_possible_set(self, format: Format, i: Int) -> Bool {
  games = @sets[i]
  is_in_play = i == @sets.size - 1 and set_goes_on(format, i, games.player, games.opponent)
  not decide_the_match(format, @sets[..i]) and (is_in_play or set_ends_at(format, i, games))
}

pub spec fn Scoreline.has_possible_points(self, format: Format) -> Bool {
  if @points == Tally {} { return true }

  (score, won, lost) = (@score(format, :player), @points.player, @points.opponent)
  @sets.size > 0
    and not set_ends_at(format, @sets.size - 1, @sets[@sets.size - 1])
    and @is_tiebreak == is_in_tiebreak(score)
    and not takes_game(score, won, lost)
    and not takes_game(score, lost, won)
    and (@is_tiebreak or min(won, lost) <= 3)
    and (not is_in_fast4_tiebreak(score) or min(won, lost) <= 4)
}

pub spec fn Scoreline.is_allowed(self, format: Format) -> Bool {
  @has_possible_points(format) and every i in 0..@sets.size { @has_possible_set(format, i) }
}

// Why no match in this format could reach this score, or none if one could.
pub fn Scoreline.misfit(self, format: Format) -> Misfit? {
  claim (result is none) == @is_allowed(format)
  claim never panics

  for i, games in @sets {
    if decide_the_match(format, @sets[..i]) { return :past_the_end }
    match set_state(format, i, games) {
      :impossible if format.is_match_tiebreak(i) => return :impossible_match_tiebreak
      :impossible => return :impossible_set(games)
      :open if i < @sets.size - 1 => return :unfinished_set(i)
      else => {}
    }
  }

  @misfit_of_points(format)
}

fn Scoreline.misfit_of_points(self, format: Format) -> Misfit? {
  if @points == Tally {} { return none }

  kind = @score(format, :player).game_kind()
  is_set_open = @finished_sets(format).size < @sets.size
  if not is_set_open or @is_tiebreak != kind.is_tiebreak { return :impossible_points }

  (most, fewest) = (max(@points.player, @points.opponent), min(@points.player, @points.opponent))
  if most < kind.target { return none }
  match kind {
    :no_ad => :no_advantage
    :advantage if (most, fewest) == (4, 3) => none
    :tiebreak | :long_tiebreak if most - fewest < 2 => none
    else => :impossible_points
  }
}
