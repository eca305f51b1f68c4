import random
import ./helpers { line_of, love_games, recorded, timeline_of }

// A second scorer, written as an umpire would think. It hands the ball over and sends the players
// across as it goes, where the real one works everything out from the score.
data Umpire {
  format: Format,
  server: Int,
  points: [Int; 2] = [0, 0],
  games: [Int; 2] = [0, 0],
  sets: [Int; 2] = [0, 0],
  served_first: Int = 0,
  is_swapped: Bool = false,
}

fn Umpire.is_done(self) -> Bool { @sets.has(@format.sets_to_win) }

fn Umpire.tiebreak_target(self) -> Int? {
  is_last_set = @sets[0] + @sets[1] == 2 * @format.sets_to_win - 2
  if is_last_set and @format.final_set == :tiebreak_to_10 { return 10 }
  if is_last_set and @format.final_set == :tiebreak_to_7 { return 7 }
  games_before = match @format.set_kind {
    :standard => 12
    :short => 8
    :fast4 => 6
    :pro => 16
  }

  if @games[0] + @games[1] < games_before { return none }
  if is_last_set and @format.final_set == :with_long_tiebreak { return 10 }
  if @format.set_kind == :fast4 { 5 } else { 7 }
}

fn Umpire.award(edit self, winner: Int) {
  if @points == [0, 0] { @served_first = @server }
  @points[winner] += 1
  (won, lost) = (@points[winner], @points[1 - winner])
  match @tiebreak_target() {
    none => if won >= 4 and (@format.is_no_ad or won > lost + 1) { @end_game(winner, false) }
    some(5) if won == 5 => @end_game(winner, true)
    some(5) => {
      if [2, 4, 6].has(won + lost) { @server = 1 - @server }
      if won + lost == 4 { @is_swapped = not @is_swapped }
    }
    some(target) if won >= target and won > lost + 1 => @end_game(winner, true)
    else => {
      if (won + lost) % 2 == 1 { @server = 1 - @server }
      if (won + lost) % 6 == 0 { @is_swapped = not @is_swapped }
    }
  }
}

fn Umpire.end_game(edit self, winner: Int, was_tiebreak: Bool) {
  @points = [0, 0]
  @games[winner] += 1
  @server = 1 - @served_first
  is_odd = (@games[0] + @games[1]) % 2 == 1
  needed = match @format.set_kind {
    :standard => 6
    :short | :fast4 => 4
    :pro => 8
  }

  if was_tiebreak or (@games[winner] >= needed and @games[winner] > @games[1 - winner] + 1) {
    @games = [0, 0]
    @sets[winner] += 1
  }

  if is_odd and not @is_done() { @is_swapped = not @is_swapped }
}

// The points of a whole match, the umpire before each of them, and the umpire at the end.
fn umpire_a_match(setup: Setup, seed: u32) -> (List<Point>, List<Umpire>, Umpire) {
  var rng = random.new(seed), points = List<Point>(), seen = List<Umpire>()
  var umpire = Umpire { format: setup.format, server: Int(setup.first_server) }
  while not umpire.is_done() {
    // The server wins three points in four, so that many sets reach a tiebreak.
    winner = if rng.below(4) == 0 { 1 - umpire.server } else { umpire.server }
    seen.push(umpire)
    points.push(Point { winner: Side.all[winner] })
    umpire.award(winner)
  }

  (points, seen, umpire)
}

test "agrees with an umpire through a whole match" (setup: Setup, seed: u32) {
  (points, seen, umpire) = umpire_a_match(setup, seed)
  timeline = replay(setup, recorded(points))
  expect timeline.plays.size == points.size
  expect timeline.standing.score.winner_on_court() == points.last()?.winner
  expect timeline.are_ends_swapped() == umpire.is_swapped
  for i, play in timeline.plays {
    score = play.before
    expect Int(play.server()) == seen[i].server
    expect play.changes_ends() == (seen[i].is_swapped != (seen.get(i + 1) else umpire).is_swapped)
    for side in Side.all {
      expect score.points.get(side) == seen[i].points[Int(side)]
      expect score.games.get(side) == seen[i].games[Int(side)]
      expect score.sets.get(side) == seen[i].sets[Int(side)]
    }
  }
}

test "a scorer who looks away and then sets the score agrees with the umpire" (
  setup: Setup,
  seed: u32,
  glances: u32,
) {
  set_time_limit(120s)
  (points, seen, last) = umpire_a_match(setup, seed)
  (all, umpires) = (recorded(points), seen + [last])
  var rng = random.new(glances), entries = List<Entry>(), played = 0
  while played < all.size {
    if rng.below(5) == 0 {
      played = min(all.size, played + 1 + rng.below([4, 30, 150][rng.below(3)]))
      entries.push(:gap(Gap { reached: replay(setup, all[..played]).standing.scoreline() }))
    } else {
      entries.push(all[played])
      played += 1
    }

    (timeline, umpire) = (replay(setup, entries), umpires[played])
    score = timeline.standing.score
    expect [score.sets.player, score.sets.opponent] == umpire.sets
    expect [score.games.player, score.games.opponent] == umpire.games
    expect score.points.lead(:player) == umpire.points[0] - umpire.points[1]
    expect score.points.player == umpire.points[0]
      or (not score.is_tiebreak() and min(score.points.player, score.points.opponent) >= 3)
    expect Int(score.server()) == umpire.server
    expect timeline.standing.is_change_of_ends()
      == (umpire.is_swapped != umpires[played - 1].is_swapped)

    // The court isn't drawn after the match, and is only a guess after an unseen tiebreak.
    is_guess =
      timeline.standing.sets.any(set => set.games.lead(set.winner()) == 1 and set.tiebreak is none)
    if not is_guess and not score.is_won_on_court() {
      expect timeline.are_ends_swapped() == umpire.is_swapped
    }
  }
}

test "points after the end of the match aren't played" {
  timeline = timeline_of(love_games("p".repeat(12)) + "ooo")
  expect timeline.plays.size == 48
  expect timeline.standing.score.winner_on_court() == :player
}

test "an ace by the receiver, or a double fault that the server won, isn't counted" {
  points = [
    Point { winner: :player, ending: :ace },
    Point { winner: :opponent, ending: :ace },
    Point { winner: :player, ending: :double_fault },
    Point { winner: :opponent, ending: :double_fault },
  ]
  plays = replay(Setup {}, recorded(points)).plays
  expect plays.map(play => play.ending()) == [some(:ace), none, none, some(:double_fault)]
  expect plays.map(play => play.missed_first_serve()) == [false, false, false, true]
}

test "a gap that doesn't fit stays in its place, and later points go on from before it" {
  timeline = timeline_of("oooo [2-0] pppp [3-1, 15-0] p")
  expect timeline.standing.scoreline() == line_of("3-1, 30-0")
  expect timeline.steps.size == 11 and timeline.steps[4] is :skip(skip) and skip.is_struck_out
  expect timeline.plays[4].before == timeline_of("oooo").standing.score
  expect (timeline.plays[8].index, timeline.plays[8].at) == (8, 10)
}
