import random
import ./helpers { love_games, games_all, score_of }

const one_set = Format { sets_to_win: 1 }

fn odds_of(player: Strength, opponent: Strength, format: Format = one_set) -> Odds {
  Odds(format, Pair { player, opponent })
}

fn is_close(a: F64, b: F64) -> Bool { (a - b).abs() < 1e-9 }

test "equal servers begin level" (strength: Strength) {
  expect is_close(odds_of(strength, strength).chance(score_of("", format: one_set)), 0.5)
}

test "a level tiebreak goes to whoever first wins two points running" {
  // The player takes both with a chance of 0.7 × 0.4, and loses both with one of 0.3 × 0.6.
  score = score_of(games_all(6) + "po".repeat(each(5, 6, 7, 8, 40)), format: one_set)
  expect is_close(odds_of(70, 60).chance(score), 0.28 / (0.28 + 0.18))
}

test "a match point in a long tiebreak depends on whose serve it is" {
  (odds, level) = (odds_of(70, 60), 0.28 / 0.46)
  receiving = score_of(games_all(6) + "po".repeat(each(6, 8, 20)) + "p", format: one_set)
  serving = score_of(games_all(6) + "po".repeat(each(7, 9)) + "p", format: one_set)
  expect is_close(odds.chance(receiving), 0.4 + 0.6 * level)
  expect is_close(odds.chance(serving), 0.7 + 0.3 * level)
}

test "when points are coin tosses, 40-30 at 5-4 is worth a quarter of the match" {
  // Winning it gives 1. Losing it gives deuce, and so a half of 1 and a half of 5-5.
  score = score_of(games_all(4) + love_games("p") + "pppoo", format: one_set)
  expect is_close(odds_of(50, 50).chance(score), 0.875)
  expect is_close(odds_of(50, 50).stake(score), 0.25)
}

test "each chance is the average of the two that can follow it" (
  format: Format,
  strengths: Pair<Strength>,
  first_server: Side,
  seed: u32,
) {
  odds = Odds(format, strengths)
  var rng = random.new(seed), score = Score(format, first_server)
  while not score.is_won_on_court() {
    (won, lost) = (odds.chance(score.after(:player)), odds.chance(score.after(:opponent)))
    percent = if score.server() == :player { strengths.player } else { 100 - strengths.opponent }
    expect is_close(odds.chance(score), lost + (won - lost) * F64(percent) / 100.0)
    expect 0.0 <= lost <= 1.0 + 1e-9 and 0.0 <= won <= 1.0 + 1e-9

    // The next test shows why Fast4 is different.
    if format.set_kind != :fast4 { expect lost <= won + 1e-9 }
    score = score.after(Side.all[rng.below(2)])
  }

  expect odds.chance(score) == if score.winner_on_court() == :player { 1.0 } else { 0.0 }
}

test "in Fast4 a lost point can help, by changing who serves first in the next set" {
  // Its tiebreak gives one side five serves and the other four, so that order matters.
  format = Format { set_kind: :fast4, is_no_ad: true }
  odds = odds_of(20, 20, format: format)
  score = score_of(love_games("ooo") + "pppooo", format: format)
  expect odds.chance(score.after(:player)) < odds.chance(score.after(:opponent))
  expect odds.stake(score) > 0.0
}
