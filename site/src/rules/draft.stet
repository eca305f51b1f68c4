// A score while it's being entered in the form, and why it would be refused.
import ./calls { tally_text }
import ./format { Format }
import ./score { Score }
import ./scoreline { Misfit, Scoreline }
import ./side { Tally }

const most_sets = 5

// A game's points are kept apart from a tiebreak's, so that picking 6–6 doesn't make 30–15 into
// 2–1.
data Points { game: Tally = Tally {}, tiebreak: Tally = Tally {} }

pub type Draft {
  pub games: List<Tally>,
  opening_games: List<Tally>,
  entered: Points,
  are_points_stated: Bool,
}

pub fn Draft.new(line: Scoreline, are_points_stated: Bool = false) -> Draft {
  games = List.filled_by(most_sets, i => line.sets.get(i) else Tally {})
  entered = if line.is_tiebreak {
    Points { tiebreak: line.points }
  } else {
    Points { game: line.points }
  }

  Draft { games, opening_games: games, entered, are_points_stated }
}

// The score at the start of the game in play, whoever serves it.
pub fn Draft.game_start(self, format: Format) -> Score { Scoreline(@games).score(format, :player) }

// The form shows each set that has games in it, and the next one as soon as they're all finished.
pub fn Draft.sets_shown(self, format: Format) -> Int {
  (begun, start) = (Scoreline(@games), @game_start(format))
  is_new_set =
    begun.misfit(format) is none and start.games == Tally {} and not start.is_won_on_court()
  if is_new_set { begun.sets.size + 1 } else { begun.sets.size }
}

// Until the points are stated, any games but those that the form opened with begin at 0–0.
fn Draft.both_points(self) -> Points {
  if @are_points_stated or @games == @opening_games { @entered } else { Points {} }
}

// The points of the game or tiebreak in play.
pub fn Draft.points(self, format: Format) -> Tally {
  both = @both_points()
  if @game_start(format).is_tiebreak() { both.tiebreak } else { both.game }
}

pub fn Draft.set_points(edit self, format: Format, points: Tally) {
  claim @points(format) == points and @games == old @games

  @entered = @both_points()
  @are_points_stated = true
  if @game_start(format).is_tiebreak() {
    @entered.tiebreak = points
  } else {
    @entered.game = points
  }
}

pub fn Draft.scoreline(self, format: Format) -> Scoreline {
  (sets, start) = (@games[..@sets_shown(format)], @game_start(format))
  if start.is_won_on_court() { return Scoreline(sets) }
  Scoreline(sets, points: @points(format), is_tiebreak: start.is_tiebreak())
}

pub fn refusal(misfit: Misfit) -> Text {
  match misfit {
    :impossible_set(games) => "A set can’t reach {tally_text(games, :player)} in this format."
    :impossible_match_tiebreak => "This format has a match tiebreak in place of the final set."
    :unfinished_set(set) => "Set {set + 1} isn’t finished, so the next can’t have begun."
    :past_the_end => "The match would be over before that score."
    :impossible_points =>
      "The game in play can’t stand at those points. If it’s over, add it to the games."
    :no_advantage => "This format has no advantage, since one point decides a game at deuce."
    :changes_set(set, games) =>
      "That takes back set {set + 1}, which finished {tally_text(games, :player)}."
    :takes_back_game(set, games) => "That takes back a finished game. Set {set + 1} had already reached {tally_text(games, :player)}."
  }
}
