import ./format { Format }
import ./helpers { games_all, love_games, timeline_of }

test "a no-ad deciding point is a break chance, and an ordinary deuce isn't" {
  no_ad = timeline_of("pppooo p", format: Format { is_no_ad: true })
  expect break_chances(:opponent, no_ad.plays).map(play => play.index) == [6]
  expect break_chances(:opponent, timeline_of("pppooo op").plays).map(play => play.index) == [7]
}

test "a tiebreak has no break chances, and isn't a service game" {
  plays = timeline_of(games_all(6) + "ooooooo").plays
  expect break_chances(:opponent, timeline_of(games_all(6) + "p ooooooo").plays).is_empty()
  expect Measure.games_held.figure(:opponent, plays) == :rate(Rate { count: 6, out_of: 6 })
}

test "a game that ends a set or the match still has its break chance, and is a service game" {
  // Mia wins 6-0 6-0, and so takes each set on Zoe's serve.
  plays = timeline_of(love_games("p".repeat(12))).plays
  expect Measure.breaks_taken.figure(:player, plays) == :rate(Rate { count: 6, out_of: 6 })
  expect Measure.games_held.figure(:opponent, plays) == :rate(Rate { count: 0, out_of: 6 })
}
