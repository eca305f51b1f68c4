// A score while it's being entered in the form, and why it would be refused.
import ./calls { tally_text }
import ./format { Format }
import ./score { Score }
import ./scoreline { Misfit, Scoreline }
import ./side { Tally }

const most_sets = 5

// A game's points are kept apart from a tiebreak's, so that picking 6–6 doesn't make 30–15 into
// 2–1.
pub type Draft {
  pub games: List<Tally>,
  game_points: Tally,
  tiebreak_points: Tally,
  // The points count only with these games. That's none once someone has stated the points.
  points_belong_to: List<Tally>?,
}

pub fn Draft.new(line: Scoreline, are_points_stated: Bool = false) -> Draft {
  games = List.filled_by(most_sets, i => line.sets.get(i) else Tally {})
  Draft {
    games,
    game_points: if line.is_tiebreak { Tally {} } else { line.points },
    tiebreak_points: if line.is_tiebreak { line.points } else { Tally {} },
    points_belong_to: if are_points_stated { none } else { games },
  }
}

// The score at the start of the game in play, whoever serves it.
pub fn Draft.game_start(self, format: Format) -> Score { Scoreline(@games).score(format, :player) }

// The form shows each set that has games in it, and the next one as soon as they're all finished.
pub fn Draft.sets_shown(self, format: Format) -> Int {
  (begun, start) = (Scoreline(@games), @game_start(format))
  is_new_set =
    begun.misfit(format) is none and start.games == Tally {} and not start.is_won_on_court()
  if is_new_set { begun.sets.size + 1 } else { begun.sets.size }
}

fn Draft.has_left_its_points(self) -> Bool { @points_belong_to is some(games) and games != @games }

// The points of the game or tiebreak in play.
pub fn Draft.points(self, format: Format) -> Tally {
  if @has_left_its_points() { return Tally {} }
  if @game_start(format).is_tiebreak() { @tiebreak_points } else { @game_points }
}

pub fn Draft.set_points(edit self, format: Format, points: Tally) {
  claim @points(format) == points and @games == old @games

  if @has_left_its_points() { (@game_points, @tiebreak_points) = (Tally {}, Tally {}) }
  @points_belong_to = none
  if @game_start(format).is_tiebreak() { @tiebreak_points = points } else { @game_points = points }
}

pub fn Draft.scoreline(self, format: Format) -> Scoreline {
  (sets, start) = (@games[..@sets_shown(format)], @game_start(format))
  if start.is_won_on_court() { return Scoreline(sets) }
  Scoreline(sets, points: @points(format), is_tiebreak: start.is_tiebreak())
}

// Changing just the games never gives anyone a point.
pub proof fn new_games_begin_with_no_points(opened: Scoreline, games: List<Tally>, format: Format) {
  require games.size == most_sets and games != Draft(opened).games
  claim if Draft { ..Draft(opened), games }.scoreline(format) returns line {
    line.points == Tally {}
  }
}

pub fn refusal(misfit: Misfit) -> Text {
  match misfit {
    :impossible_set(games) => "A set can’t reach {tally_text(games, :player)} in this format."
    :impossible_match_tiebreak => "This format has a match tiebreak in place of the final set."
    :unfinished_set(set) => "Set {set + 1} isn’t finished, so the next can’t have begun."
    :past_the_end => "The match would be over before that score."
    :impossible_points =>
      "The game in play can’t stand at those points. If it’s over, add it to the games."
    :no_advantage => "This format has no advantage, since one point decides a game at deuce."
    :changes_set(set, games) =>
      "That takes back set {set + 1}, which finished {tally_text(games, :player)}."
    :takes_back_game(set, games) => "That takes back a finished game. Set {set + 1} had already reached {tally_text(games, :player)}."
  }
}
