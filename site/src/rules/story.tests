import random
import ./format { Preset }
import ./helpers { games_all, love_games, names, recorded, timeline_of }
import ./odds { Odds, Strength }
import ./point { Point }
import ./score { Score }
import ./side { Pair, Side }
import ./timeline { Setup, replay }
import ./weights { weigh }

fn last_deed(letters: Str) -> Text {
  deed(timeline_of(letters).plays.last() else panic("no points"))
}

test "a headline gives the winner's games first, or the player's until there is one" {
  expect headline(timeline_of(love_games("poooooo oooooo")).standing, names)
    == "Zoe beat Mia 6–1 6–0"
  expect headline(timeline_of(love_games("poooooo p")).standing, names)
    == "Mia v Zoe, 1–6 1–0 so far"
}

test "a point is told by what it won or saved" {
  expect last_deed("pppp") == "held serve" and last_deed("oooo") == "broke serve"
  expect last_deed("ooop") == "saved a break point" and last_deed("pppo") == "saved a game point"
  expect last_deed("ooo") == "earned a break point" and last_deed("ppp") == "won a point on serve"
  expect last_deed(games_all(6) + "o") == "took a mini-break"
  expect last_deed(games_all(6) + "oooooo p") == "saved a set point"
  expect last_deed("p".repeat(24)) == "took the set"
}

test "a double fault isn't told as a point won on return" {
  play = timeline_of("o").plays[0]
  expect what_happened(play, names) == "Zoe won a point on return"
  point = Point { winner: :opponent, ending: :double_fault }
  expect what_happened(Play { ..play, point }, names) == "Zoe won a point on a double fault"
}

fn comeback_in(timeline: Timeline, strengths: Pair<Strength>) -> Text? {
  odds = Odds(timeline.standing.score.format, strengths)
  comeback(timeline, weigh(timeline.plays, odds), odds, names)
}

test "an underdog has come back only if they fell behind" {
  strengths: Pair<Strength> = Pair { player: 50, opponent: 55 }
  expect comeback_in(timeline_of("p".repeat(48)), strengths) is none
  expect comeback_in(timeline_of("o".repeat(24) + "p".repeat(48)), strengths)
    == "Mia came back from a chance of 11%."
}

test "whoever leads from start to finish makes no comeback" (
  setup: Setup,
  strengths: Pair<Strength>,
  leader: Side,
  seed: u32,
) {
  var rng = random.new(seed), score = Score(setup.format, setup.first_server)
  var points = List<Point>()
  while not score.is_won_on_court() {
    can_spare_one = score.points.lead(leader) >= 2
    winner = if can_spare_one and rng.below(2) == 0 { leader.other() } else { leader }
    points.push(Point { winner })
    score = score.after(winner)
  }

  expect comeback_in(replay(setup, recorded(points)), strengths) is none
}

test "a comeback is told from recorded points, even if the start or the end wasn't seen" {
  // With coin tosses, a match point down in the last tiebreak is one chance in four.
  even: Pair<Strength> = Pair { player: 50, opponent: 50 }
  expect comeback_in(timeline_of("[6-0 0-6 6-6, tiebreak 5-6] p [6-0 0-6 7-6]"), even)
    == "Mia came back from a chance of 25% and saved 1 match point."
  expect comeback_in(timeline_of("[6-0 0-6 6-6, tiebreak 5-5] o [6-0 0-6 7-6]"), even)
    == "Mia came back from a chance of 25%."
  expect comeback_in(timeline_of(each("", "p") + "[0-6 0-5] [0-6 7-5 6-0]"), even) is none
}

test "a retirement's headline has the sets that had begun, with the winner's games first" {
  (preset, letters, expected) = each(
    (Preset.best_of_three, "[6-4 2-3, 40-15] [Zoe retires]", "Mia beat Zoe 6–4 2–3 ret."),
    (:best_of_three, "[6-4 2-3] [Mia retires]", "Zoe beat Mia 4–6 3–2 ret."),
    (:best_of_three, "[6-6] oo ppppppp [Zoe retires]", "Mia beat Zoe 7–6(2) ret."),
    (:best_of_three, "[6-0] p [6-0] [Zoe retires]", "Mia beat Zoe 6–0 ret."),
    (:match_tiebreak, "[6-4 4-6] [Zoe retires]", "Mia beat Zoe 6–4 4–6 ret."),
    (:match_tiebreak, "[6-4 4-6] o [Zoe retires]", "Mia beat Zoe 6–4 4–6 [0–1] ret."),
    (:tiebreak_only, "[Zoe retires]", "Mia beat Zoe [0–0] ret."),
  )
  expect headline(timeline_of(letters, format: preset.format).standing, names) == expected
}

test "whoever wins by a retirement hasn't come back, or saved match points to win" {
  even: Pair<Strength> = Pair { player: 50, opponent: 50 }
  letters = "p".repeat(47) + "oo"
  expect comeback_in(timeline_of("{letters} [6-0 5-7 0-6]"), even)
    == "Zoe came back from a chance of <1% and saved 2 match points."
  expect comeback_in(timeline_of("{letters} [Mia retires]"), even) is none
}
