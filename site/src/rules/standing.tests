import random
import ./format { Format, Preset }
import ./helpers { games_all, line_of, love_games, tally, timeline_of }

fn misfit_of(text: Str, after: Str = "", preset: Preset = :best_of_three) -> Misfit? {
  timeline_of(after, format: preset.format).standing.misfit(line_of(text))
}

test "a score that the format doesn't allow is refused" {
  expect misfit_of("7-3") == :impossible_set(tally(7, 3))
  expect misfit_of("6-5 1-0") == :unfinished_set(0)
  expect misfit_of("6-0 6-0 1-0") == :past_the_end
  expect misfit_of("6-0 0-6 2-0", preset: :match_tiebreak) == :impossible_match_tiebreak
  expect misfit_of("0-0, AD-40", preset: :fast4) == :no_advantage
  expect misfit_of("3-3, tiebreak 5-4", preset: :fast4) == :impossible_points
  for text in [
    "0-0, AD-30", "0-0, AD-AD", "6-0, 15-0", "6-6, 15-0", "6-6, tiebreak 7-5", "4-4, tiebreak 1-0",
  ] {
    expect misfit_of(text) == :impossible_points
  }
}

test "points may go down, but no finished game or set is taken back" {
  expect misfit_of("0-0, 15-30", after: "ppo") is none and misfit_of("0-0", after: "ppo") is none
  expect misfit_of("0-3", after: "pppp") == :takes_back_game(0, tally(1, 0))
  expect misfit_of("7-5", after: games_all(4) + love_games("pp")) == :changes_set(0, tally(6, 4))
  expect misfit_of("6-0", after: "p".repeat(28)) == :takes_back_game(1, tally(1, 0))
  expect misfit_of("6-0 6-0", after: "p".repeat(48)) == :past_the_end
}

test "every deuce is stated as 40-40, but a long tiebreak keeps its count" {
  expect timeline_of("po".repeat(6) + "o").standing.scoreline() == line_of("0-0, 40-AD")
  expect timeline_of(games_all(6) + "po".repeat(9)).standing.scoreline()
    == line_of("6-6, tiebreak 9-9")
}

test "a tiebreak that was seen keeps its points, and one that wasn't has none" {
  skipped = timeline_of(games_all(6) + "ooppppppp").standing.skipped_to(line_of("7-6 6-7"))
  expect skipped?.sets.map(set => set.tiebreak) == [some(tally(7, 2)), none]
}

fn with_game(start: Standing, side: Side) -> Standing {
  var standing = start.after(side)
  while standing.score.points != Tally {} { standing = standing.after(side) }
  standing
}

// The slow way to set a score. It taps in games and then points, trying every order that might
// get there.
fn tapped_to(start: Standing, line: Scoreline) -> Standing? {
  var waiting: List<Standing> = [start], tried = Set<Standing>()
  while waiting.pop() is some(standing) {
    if standing.scoreline() == line { return standing }
    is_astray =
      standing.sets.map(set => set.games) != line.sets[..min(standing.sets.size, line.sets.size)]
    if is_astray or tried.has(standing) { continue }
    tried.add(standing)
    for side in Side.all {
      if standing.score.points == Tally {} { waiting.push(with_game(standing, side)) }
      if line.sets.last() == standing.score.games
          and standing.score.points.get(side) < line.points.get(side) {
        waiting.push(standing.after(side))
      }
    }
  }

  none
}

fn nudged(counts: Tally, edit rng: random.Rng) -> Tally {
  if rng.below(3) > 0 { return counts }
  tally(max(0, counts.player + rng.below(3) - 1), max(0, counts.opponent + rng.below(3) - 1))
}

test "a score fits just if it could be tapped in, and gives what tapping would" (
  format: Format,
  first_server: Side,
  seed: u32,
) {
  set_time_limit(120s)
  var rng = random.new(seed), standing = Standing { score: Score(format, first_server) }
  var seen: List<Standing> = [standing]
  while not standing.score.is_won_on_court() {
    server = standing.score.server()
    standing = standing.after(if rng.below(4) == 0 { server.other() } else { server })
    seen.push(standing)
  }

  starts = seen.filter(it => it.score.points == Tally {} and not it.score.is_won_on_court())
  for _ in 0..20 {
    // This is a score from the match, or one that's just beside it.
    near = seen[min(rng.below(seen.size * 9 / 8), seen.size - 1)]
    line = Scoreline(
      (near.sets.map(set => set.games) + [near.score.games]).map(games => nudged(games, edit rng)),
      points: nudged(near.scoreline().points, edit rng),
      is_tiebreak: near.score.is_tiebreak(),
    )

    start = starts[rng.below(starts.size) * rng.below(2)]
    (skipped, tapped) = (start.skipped_to(line), tapped_to(start, line))
    expect skipped?.score == tapped?.score and skipped?.scoreline() == tapped?.scoreline()
  }
}
