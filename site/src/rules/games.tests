import ./helpers { games_all, tally, timeline_of }

test "the points are grouped into games, and the last may be unfinished" {
  found = games_of(timeline_of("ppopp pppp op").steps)
  expect found.map(game => game.plays().size) == [5, 4, 2]
  expect found.map(game => game.winner()) == [some(:player), some(:player), none]
  expect found.map(game => game.is_break()) == [false, true, false]
  expect found.map(game => game.games_after()) == [tally(1, 0), tally(2, 0), tally(2, 0)]
  expect games_of(timeline_of("").steps).is_empty()
}

test "a finished set keeps the score of its tiebreak" {
  sets = timeline_of(games_all(6) + "ppp ooooooo pppp").standing.sets
  expect sets.map(set => (set.games, set.tiebreak)) == [(tally(6, 7), some(tally(3, 7)))]
}

test "a tiebreak isn't a break, whoever wins it" {
  found = games_of(timeline_of(games_all(6) + each("p", "o").repeat(7)).steps)
  expect found.size == 13 and not found[12].is_break()
}

test "a game has a winner only if its last point was recorded" {
  found = games_of(timeline_of("ooo [0-1] p [0-1, 40-0] p [4-1, 0-40] o").steps)
  expect found.map(game => (game.number(), game.steps.size)) == [(1, 4), (2, 3), (3, 1), (6, 1)]
  expect found.map(game => game.winner()) == [none, some(:player), none, some(:opponent)]
  expect found.map(game => game.is_break()) == [false, true, false, false]
}
