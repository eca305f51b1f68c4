// The player's chance of winning the match from any score. The model is that the server wins each
// point with a fixed chance, whatever happened before.
import ./format { Format }
import ./score { Score }
import ./side { Pair, Side }

// How many points in a hundred a side expects to win on its own serve.
pub type Strength = Int where 20 <= it <= 90

// The chances are kept as the underdog's, since a float is precise near 0 and not near 1.
pub type Odds { strengths: Pair<Strength>, chances: Map<Int, F64> = Map() }

// Works out the chance from every score that the format allows.
pub fn Odds.new(format: Format, strengths: Pair<Strength>) -> Odds {
  var odds = Odds { strengths }
  for first_server in Side.all { _ = odds.explore(Score(format, first_server)) }
  odds
}

fn Odds.underdog(self) -> Side {
  if @strengths.player <= @strengths.opponent { :player } else { :opponent }
}

fn Odds.upset_chance(self, score: Score) -> F64 {
  @chances.get(position(score)) else panic("this score is from another format")
}

pub fn Odds.chance(self, score: Score) -> F64 {
  if @underdog() == :player { @upset_chance(score) } else { 1.0 - @upset_chance(score) }
}

// How far apart the two outcomes of the next point leave the player's chance of the match.
pub fn Odds.stake(self, score: Score) -> F64 {
  (@upset_chance(score.after(:player)) - @upset_chance(score.after(:opponent))).abs()
}

// How much `winner` adds to their chance of the match by taking the next point.
pub fn Odds.swing(self, score: Score, winner: Side) -> F64 {
  rise = @upset_chance(score.after(winner)) - @upset_chance(score)
  if winner == @underdog() { rise } else { -rise }
}

// The player's chance of winning just the next point.
pub fn Odds.point_chance(self, score: Score) -> F64 {
  server = score.server()
  serve_chance = F64(@strengths.get(server)) / 100.0
  if server == :player { serve_chance } else { 1.0 - serve_chance }
}

fn Odds.explore(edit self, score: Score) -> F64 {
  if @chances.get(position(score)) is some(known) { return known }

  chance = if score.winner_on_court() is some(winner) {
    if winner == @underdog() { 1.0 } else { 0.0 }
  } else if is_deuce(score) {
    @explore_deuce(score)
  } else {
    @explore_point(score)
  }

  @chances[position(score)] = chance

  // Each advantage leads back to deuce, so it can be explored only once deuce is known.
  if is_deuce(score) { _ = @explore_point(score) }
  chance
}

fn Odds.explore_point(edit self, score: Score) -> F64 {
  wins = @point_chance(score)
  if_won = @explore(score.after(:player))
  if_lost = @explore(score.after(:opponent))
  wins * if_won + (1.0 - wins) * if_lost
}

// Sharing the next two points brings deuce back, so only winning or losing both of them matters.
fn Odds.explore_deuce(edit self, score: Score) -> F64 {
  (first, second) = (@point_chance(score), @point_chance(score.after(:player)))
  (wins_both, loses_both) = (first * second, (1.0 - first) * (1.0 - second))
  if_won = @explore(score.after(:player).after(:player))
  if_lost = @explore(score.after(:opponent).after(:opponent))
  (wins_both * if_won + loses_both * if_lost) / (wins_both + loses_both)
}

// This includes a level tiebreak that either side could win with the next two points.
fn is_deuce(score: Score) -> Bool {
  kind = score.game_kind()
  kind.margin == 2 and score.points.lead(:player) == 0 and score.points.player >= kind.target - 1
}

// A number for a score, which is the same however many times its game has been back to deuce. The
// points are taken off in fours, because that's how often a tiebreak's order of serving repeats.
fn position(score: Score) -> Int {
  (sets, games, points) = (score.sets, score.games, score.points)
  past_deuce = max(0, min(points.player, points.opponent) - (score.game_kind().target - 1))
  repeated = past_deuce / 2 * 2
  set = sets.player * 4 + sets.opponent
  game = games.player * 16 + games.opponent
  point = (points.player - repeated) * 16 + points.opponent - repeated
  ((set * 256 + game) * 256 + point) * 2 + Int(score.opener)
}
