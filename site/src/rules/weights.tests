import random
import ./format { Format }
import ./helpers { games_all, love_games, recorded, timeline_of }
import ./point { Point }
import ./side { Pair }
import ./timeline { Setup, replay }

// Every point is a coin toss, and a game at deuce is decided by one point.
fn weighed(letters: Str) -> List<Weighed> {
  format = Format { sets_to_win: 1, set_kind: :fast4, is_no_ad: true }
  weigh(timeline_of(letters, format: format).plays, Odds(format, Pair { player: 50, opponent: 50 }))
}

test "only a certainty is shown as one" {
  expect [0, 1, certain / 2, certain - 1, certain].map(percent_text)
    == ["0%", "<1%", "50%", ">99%", "100%"]
  expect [certain / 8, certain / 8 * 7].map(percent_text) == ["12%", "88%"]
}

test "a point that decides the match either way is worth all of it" {
  found = biggest(weighed(games_all(3) + "popopopo o"))
  expect found.size == 7
  expect found[..3].map(it => it.relative_stake) == [certain, certain / 2, certain / 2]
  expect found[..3].map(it => it.play.index) == [32, 30, 31]
  expect found[0].relative_swing == certain / 2
}

test "the turning points come from different games, in the order played" {
  // In each game, the deciding point has twice the swing of any other.
  points = weighed("pppooo p pppooo o pppooo p pppooo o pppooo p pppooo o")
  found = turning_points(points).map(it => it.play.index)
  expect found == [6, 20, 27, 34, 41]
}

test "a match that has barely begun has few turning points, or none" {
  expect turning_points(weighed("")).is_empty() and biggest(weighed("")).is_empty()
  expect turning_points(weighed(love_games("p") + "o")).size == 2
}

test "the break points are the biggest even when the player was all but sure to win" {
  // Mia is 0-40 down in her first game, and wins every other point.
  plays = timeline_of("ooo" + "p".repeat(49)).plays
  points = weigh(plays, Odds(Format {}, Pair { player: 90, opponent: 20 }))
  expect biggest(points)[0].play.before.prize_for(:opponent) == :game
  expect turning_points(points)[0].play.index < 8
  expect points.all(point => percent_text(point.stake) == "<1%")
}

test "points are ranked by their true stakes and swings, however small" (
  setup: Setup,
  strengths: Pair<odds.Strength>,
  seed: u32,
) {
  var rng = random.new(seed)
  share = 10 + rng.below(81)
  record = List.filled_by(300, _ => {
    Point { winner: if rng.below(100) < share { :player } else { :opponent } }
  })

  plays = replay(setup, recorded(record)).plays
  points = weigh(plays, Odds(setup.format, strengths))

  // A float is precise near 0 and not near 1, so the model seats the weaker server as the player.
  weaker = Side.all.min_by(side => strengths.get(side)) else panic("no sides")
  odds = Odds(setup.format, Pair {
    player: strengths.get(weaker),
    opponent: strengths.get(weaker.other()),
  })

  var score = Score(setup.format, if setup.first_server == weaker { :player } else { :opponent })
  var stakes = List<F64>(), swings = List<F64>()
  for play in plays {
    (now, won, lost) = (odds.chance(score), score.after(:player), score.after(:opponent))
    is_won = play.point.winner == weaker
    stakes.push((odds.chance(won) - odds.chance(lost)).abs())
    swings.push(if is_won { odds.chance(won) - now } else { now - odds.chance(lost) })
    score = if is_won { won } else { lost }
  }

  big = biggest(points).map(point => point.play.index)
  for i, stake in stakes {
    expect big.has(i) or big.all(chosen => stakes[chosen] >= stake * 0.999)
  }

  turns = turning_points(points).map(point => swings[point.play.index])
  expect swings.all(swing => turns.any(turn => turn >= swing * 0.999))
}

test "a gap is no turning point, and each game around it still offers one" {
  expect turning_points(weighed("p [3-0] p")).map(it => it.play.index) == [0, 1]
  expect turning_points(weighed("p [0-0, 40-40] p")).map(it => it.play.index) == [1]
  expect turning_points(weighed("[3-3] p [3-3, tiebreak 3-3] p")).size == 2
  expect turning_points(weighed("[0-3] [4-3]")).is_empty()
}

test "a point after a gap is weighed at its true score" {
  found = biggest(weighed("pp [3-3, tiebreak 4-4] o"))
  expect found.map(it => (it.play.index, it.stake, it.before)) == [(2, certain, certain / 2)]
}

test "a spell that's played again offers one turning point, and the earlier of two that are equal" {
  format = Format { sets_to_win: 1, final_set: :tiebreak_to_10 }
  plays = timeline_of("popopop [0-0, tiebreak 3-2] op", format: format).plays
  points = weigh(plays, Odds(format, Pair { player: 55, opponent: 55 }))
  expect turning_points(points).map(it => it.play.index + 1) == [3, 7]
}
