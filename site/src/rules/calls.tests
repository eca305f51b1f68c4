import ./format { Format }
import ./helpers { games_all, love_games, names, score_of, timeline_of }

fn called(letters: Str) -> Text { call(timeline_of(letters), names) }

fn instructed(letters: Str) -> List<Text> {
  instructions(timeline_of(letters), names).map(it => it.text())
}

test "the server's points are called first" {
  expect called("p") == "Fifteen–love"
  expect called("pppp p") == "Love–fifteen"
  expect called("ppoo") == "Thirty all"
  expect called("ppooo") == "Thirty–forty"
  expect points_text(score_of("pppp ppooo")) == "40–30"
}

test "deuce and advantage" {
  expect called("pppooo") == "Deuce" and called("pppooo po") == "Deuce"
  expect called("pppooo po o") == "Advantage Zoe"
  expect points_text(score_of("pppooo po o")) == "40–AD"
  expect call(timeline_of("pppooo", format: Format { is_no_ad: true }), names) == "Deciding point"
}

test "games, tiebreaks, sets and the match" {
  expect called(love_games("oop")) == "Game Mia. 2–1 Zoe"
  expect called(games_all(6)) == "Game Zoe. 6 all"
  expect called(games_all(6) + "poo") == "2–1 Zoe"
  expect called(love_games("oooooo")) == "Game and set, Zoe"
  expect called(love_games("p".repeat(12))) == "Game, set and match, Mia"
}

test "the players are told when to change ends, and who serves" {
  expect instructed("") == ["Mia to serve"]
  expect instructed("p").is_empty()
  expect instructed("pppp") == ["Change ends", "Zoe to serve"]
  expect instructed(games_all(6)) == ["Tiebreak to 7", "Mia to serve"]
  expect instructed(games_all(6) + "p") == ["Zoe to serve"]
  expect instructed(games_all(6) + "pppooo") == ["Change ends"]
  expect instructed(love_games("p".repeat(12))).is_empty()
}

test "what the next point would win" {
  expect prize_label(score_of("ooo"), :opponent) == "Break point"
  expect prize_label(score_of("ooo"), :player) is none
  expect prize_label(score_of("ppp"), :player) == "Game point"
  expect prize_label(score_of("p".repeat(23)), :player) == "Set point"
  expect prize_label(score_of("p".repeat(47)), :player) == "Match point"
}

test "a result shows its tiebreaks" {
  letters = love_games("opppppp") + games_all(6) + "ppppp ooooooo" + "ooo" + "p".repeat(10)
  sets = timeline_of(letters, format: Format { final_set: :tiebreak_to_10 }).standing.sets
  expect sets_text(sets, :player) == "6–1 6–7(5) [10–3]"
  expect sets_text(sets, :opponent) == "1–6 7–6(5) [3–10]"
}

test "a situation is given from the server's side" {
  expect situation(score_of("pppp poo"), names) == "Set 1, Zoe serving at 0–1, 30–15"
  expect situation(score_of(games_all(6) + "pp"), names) == "Set 1 tiebreak, Zoe serving at 0–2"
}

test "after a gap the stated score is called, unless the gap is struck out" {
  expect called("p [0-1, 30-15]") == "Fifteen–thirty" and called("p [1-2]") == "2–1 Zoe"
  expect called("p [6-6, tiebreak 3-2]") == "3–2 Mia" and called("p [0-0]") == "Love all"
  expect called("p [6-7]") == "Game and set, Zoe"
  expect called("o [6-0 7-5]") == "Game, set and match, Mia"
  expect called("oooo [2-0]") == "Game Zoe. 1–0 Zoe" and called("[7-3]") == "Ready? Play"
}

test "after a gap the players are told what they would be at that score, and who serves" {
  expect instructed("[2-1]") == ["Change ends", "Zoe to serve"]
  expect instructed("pppp [2-0]") == ["Mia to serve"]
  expect instructed("pppp [1-0, 15-0]") == ["Zoe to serve"]
  expect instructed("[6-4]") == ["Mia to serve"]
  expect instructed("[7-6]") == ["Change ends", "Zoe to serve"]
  expect instructed("[6-6, tiebreak 3-3]") == ["Change ends", "Zoe to serve"]
}

test "a retirement is called, and nobody is told to serve or change ends" {
  expect called("[Mia retires]") == "Mia retires. Match to Zoe"
  expect spoken(timeline_of("pppp [Zoe retires]"), names) == "Zoe retires. Match to Mia"
}
