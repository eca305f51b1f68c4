import ./format { Format }
import ./helpers { games_all, timeline_of }

test "a no-ad deciding point is a break chance, and an ordinary deuce isn't" {
  no_ad = timeline_of("pppooo p", format: Format { is_no_ad: true })
  expect break_chances(:opponent, no_ad.plays).map(play => play.index) == [6]
  expect break_chances(:opponent, timeline_of("pppooo op").plays).map(play => play.index) == [7]
}

test "a tiebreak has no break chances, and isn't a service game" {
  plays = timeline_of(games_all(6) + "ooooooo").plays
  expect break_chances(:opponent, timeline_of(games_all(6) + "p ooooooo").plays).is_empty()
  expect Measure.games_held.figure(:opponent, plays) == :rate(Rate { count: 6, out_of: 6 })
}
