import ./format { Format }
import ./helpers { games_all, love_games, timeline_of }
import ./side { Pair }

// Every point is a coin toss, and a game at deuce is decided by one point.
fn weighed(letters: Str) -> List<Weighed> {
  format = Format { sets_to_win: 1, set_kind: :fast4, is_no_ad: true }
  weigh(timeline_of(letters, format: format).plays, Odds(format, Pair { player: 50, opponent: 50 }))
}

test "only a certainty is shown as one" {
  expect [0, 1, certain / 2, certain - 1, certain].map(percent_text)
    == ["0%", "<1%", "50%", ">99%", "100%"]
  expect [certain / 8, certain / 8 * 7].map(percent_text) == ["12%", "88%"]
}

test "a point that decides the match either way is worth all of it" {
  found = biggest(weighed(games_all(3) + "popopopo o"))
  expect found.size == 7
  expect found[..3].map(it => it.importance) == [certain, certain / 2, certain / 2]
  expect found[..3].map(it => it.play.index) == [32, 30, 31]
  expect found[0].swing() == certain / 2
}

test "the turning points come from different games, in the order played" {
  // In each game, the deciding point has twice the swing of any other.
  points = weighed("pppooo p pppooo o pppooo p pppooo o pppooo p pppooo o")
  found = turning_points(points).map(it => it.play.index)
  expect found == [6, 20, 27, 34, 41]
}

test "a match that has barely begun has few turning points, or none" {
  expect turning_points(weighed("")).is_empty() and biggest(weighed("")).is_empty()
  expect turning_points(weighed(love_games("p") + "o")).size == 2
}

test "the break points are the biggest even when the player was all but sure to win" {
  // Mia is 0-40 down in her first game, and wins every other point.
  plays = timeline_of("ooo" + "p".repeat(49)).plays
  points = weigh(plays, Odds(Format {}, Pair { player: 90, opponent: 20 }))
  expect biggest(points)[0].play.before.prize_for(:opponent) == :game
  expect turning_points(points)[0].play.index < 8
}
