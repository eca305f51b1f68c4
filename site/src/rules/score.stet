// The rules of tennis: what one point does to the score, the serve and the ends.
import ./format { Format, GameKind }
import ./side { Side, Tally }

// Other files can get a Score only by playing points from the start of a match, or from a score
// that was stated.
pub type Score {
  pub readonly format: Format,
  pub readonly sets: Tally = Tally {},
  pub readonly games: Tally = Tally {},
  pub readonly points: Tally = Tally {},
  // This side serves the first point of the current game or tiebreak.
  pub readonly opener: Side,
}

// The largest thing that a point wins.
pub type Prize = point | game | set | whole_match

pub fn Score.new(format: Format, first_server: Side) -> Score {
  Score { format, opener: first_server }
}

// This is for scoreline.stet, which says what figures a format allows.
pub fn Score.stated(
  format: Format,
  sets: Tally,
  games: Tally,
  points: Tally,
  opener: Side,
) -> Score {
  Score { format, sets, games, points, opener }
}

// A Score knows nothing of retirements. For the result of a match, ask `Standing.decided_for`.
pub fn Score.winner_on_court(self) -> Side? {
  if @sets.player >= @format.sets_to_win { return :player }
  if @sets.opponent >= @format.sets_to_win { return :opponent }
  none
}

pub fn Score.is_won_on_court(self) -> Bool { @winner_on_court() is not none }

pub fn Score.is_same_game(self, other: Score) -> Bool {
  @sets == other.sets and @games == other.games
}

pub fn Score.is_final_set(self) -> Bool {
  @sets.player == @format.sets_to_win - 1 and @sets.opponent == @sets.player
}

// Whether a tiebreak is being played in place of a whole set.
pub fn Score.is_match_tiebreak(self) -> Bool {
  @is_final_set() and @format.final_set.match_tiebreak() is not none
}

pub fn Score.game_kind(self) -> GameKind {
  this_set = if @is_final_set() { @format.final_set } else { :ordinary }
  if this_set.match_tiebreak() is some(kind) { return kind }

  set_kind = @format.set_kind
  is_tied = @games.player == set_kind.tiebreak_at and @games.opponent == set_kind.tiebreak_at
  match this_set {
    :with_long_tiebreak if is_tied => :long_tiebreak
    _ if is_tied => set_kind.tiebreak
    else => if @format.is_no_ad { :no_ad } else { :advantage }
  }
}

pub fn Score.is_tiebreak(self) -> Bool { @game_kind().is_tiebreak }

// Whether the next point ends the game whoever wins it, as at deuce in a no-ad game.
pub fn Score.is_deciding_point(self) -> Bool { Side.all.all(side => @prize_for(side) != :point) }

pub fn Score.server(self) -> Side {
  played = @points.total()
  is_openers_turn = match @game_kind() {
    :advantage | :no_ad => true
    :tiebreak | :long_tiebreak => played % 4 is 0 | 3
    // In Fast4 each side serves twice in turn, and whoever served the eighth point serves the
    // ninth.
    :short_tiebreak => played is 0 | 1 | 4 | 5
  }

  if is_openers_turn { @opener } else { @opener.other() }
}

// What `side` would win by taking the next point.
pub fn Score.prize_for(self, side: Side) -> Prize {
  kind = @game_kind()
  points = @points.plus_one(side)
  if points.get(side) < kind.target or points.lead(side) < kind.margin { return :point }

  games = @games.plus_one(side)
  has_enough_games = games.get(side) >= @format.set_kind.games and games.lead(side) >= 2
  if not kind.is_tiebreak and not has_enough_games { return :game }

  if @sets.get(side) + 1 < @format.sets_to_win { :set } else { :whole_match }
}

// The score once `side` has won the next point.
pub fn Score.after(self, side: Side) -> Score {
  if @is_won_on_court() { return self }

  opener = @opener.other()
  match @prize_for(side) {
    :point => Score { ..self, points: @points.plus_one(side) }
    :game => Score { format: @format, sets: @sets, games: @games.plus_one(side), opener }
    :set | :whole_match => Score { format: @format, sets: @sets.plus_one(side), opener }
  }
}

// Whether the players change ends once `side` has won the next point. A tiebreak counts as one
// game of its set, and so is always followed by a change.
pub fn Score.changes_ends_after(self, side: Side) -> Bool {
  match @prize_for(side) {
    :point => @game_kind().changes_ends_at(@points.total() + 1)
    :game | :set => (@games.total() + 1) % 2 == 1
    :whole_match => false
  }
}

pub fn Score.changes_of_ends_in_game(self) -> Int { @game_kind().changes_of_ends(@points.total()) }
