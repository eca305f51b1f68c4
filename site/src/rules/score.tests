import ./helpers { love_games, games_all, score_of, sides, tally }

// Who serves each of these points, with a bar wherever the players change ends.
fn serving_order(start: Score, letters: Str) -> Text {
  var score = start, order = ""
  for side in sides(letters) {
    order.add(if score.server() == :player { "p" } else { "o" })
    if score.changes_ends_after(side) { order.add("|") }
    score = score.after(side)
  }

  order
}

test "a game goes on from deuce until someone leads by two" {
  expect score_of("pppooo po op p").points == tally(6, 5)
  expect score_of("pppooo po op pp").games == tally(1, 0)
}

test "a no-ad game is decided by the point at deuce" {
  expect score_of("pppooo o", format: Format { is_no_ad: true }).games == tally(0, 1)
}

test "a set is won at 6-4 or 7-5, but not at 6-5" {
  expect score_of(games_all(4) + love_games("pp")).sets == tally(1, 0)
  expect score_of(games_all(5) + love_games("p")).games == tally(6, 5)
  expect score_of(games_all(5) + love_games("oo")).sets == tally(0, 1)
}

test "ends change after the odd games of each set" {
  expect serving_order(score_of(""), love_games("ppp")) == "pppp|oooopppp|"

  // After 6-0 they stay for one more game. After 6-1 they change, and again a game later.
  expect serving_order(score_of(love_games("ppppp")), love_games("pp")) == "oooopppp|"
  expect serving_order(score_of(love_games("pppppo")), love_games("pp")) == "pppp|oooo|"
}

test "a tiebreak rotates the serve, and its first server receives in the next set" {
  start = score_of(games_all(6))
  expect serving_order(start, "po".repeat(7) + "pp" + "pppp") == "pooppo|oppoop|poop|oooo|"
}

test "a tiebreak that ends on its twelfth point is followed by one change of ends" {
  expect serving_order(score_of(games_all(6)), "po".repeat(5) + "pp" + "p") == "pooppo|oppoop|o"
}

test "Fast4 has a tiebreak at 3-3, which ends on the ninth point at the latest" {
  format = Format { set_kind: :fast4, is_no_ad: true }
  expect serving_order(score_of(games_all(3), format: format), "popopopo o") == "ppoo|ppooo|"
  expect score_of(games_all(3) + "popopopo o", format: format).sets == tally(0, 1)
  expect score_of(games_all(2) + love_games("pp"), format: format).sets == tally(1, 0)
}

test "short sets and pro sets have their tiebreaks at 4-4 and 8-8" {
  (short, pro) = (Format { set_kind: :short }, Format { set_kind: :pro })
  expect score_of(games_all(3) + love_games("p"), format: short).games == tally(4, 3)
  expect score_of(games_all(4), format: short).game_kind() == :tiebreak
  expect score_of(games_all(6), format: pro).game_kind() == :advantage
  expect score_of(games_all(8), format: pro).game_kind() == :tiebreak
}

test "a match tiebreak takes the place of the final set" {
  set_all = love_games("pppppp oooooo")
  (to_10, to_7) = (Format { final_set: :tiebreak_to_10 }, Format { final_set: :tiebreak_to_7 })
  expect score_of(set_all + "po".repeat(9) + "p", format: to_10).winner_on_court() is none
  expect score_of(set_all + "o".repeat(9), format: to_10).winner_on_court() is none
  expect score_of(set_all + "o".repeat(10), format: to_10).winner_on_court() == :opponent
  expect score_of(set_all + "p".repeat(7), format: to_7).winner_on_court() == :player
}

test "a Grand Slam has a long tiebreak in the fifth set alone" {
  format = Format { sets_to_win: 3, final_set: :with_long_tiebreak }
  set_all = love_games("pppppp oooooo")
  expect score_of(set_all + games_all(6), format: format).game_kind() == :tiebreak
  expect score_of(set_all.repeat(2) + games_all(6), format: format).game_kind() == :long_tiebreak
}
