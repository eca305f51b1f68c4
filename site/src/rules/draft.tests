import random
import ./helpers { line_of, tally }
import ./odds { Odds }
import ./side { Pair }
import ./timeline { Setup }

test "a draft that isn't touched gives back its score, and shows the set in play" {
  (text, shown) = each(
    ("0-0", 1),
    ("6-4", 2),
    ("6-4 0-0, 40-AD", 2),
    ("6-4 6-6, tiebreak 9-8", 2),
    ("6-4 6-0", 2),
  )
  draft = Draft(line_of(text))
  expect draft.scoreline(Format {}) == line_of(text) and draft.sets_shown(Format {}) == shown
}

test "a game's points aren't carried into a tiebreak or a final score" {
  var draft = Draft(line_of("6-4 2-1, 30-15"), are_points_stated: true)
  draft.games[1] = tally(6, 6)
  expect draft.scoreline(Format {}) == line_of("6-4 6-6")
  draft.games[1] = tally(6, 1)
  expect draft.scoreline(Format {}) == line_of("6-4 6-1")
}

test "reopening a set doesn't hide the games of the next" {
  var draft = Draft(line_of("6-4 2-1"))
  draft.games[0] = tally(5, 4)
  expect draft.scoreline(Format {}).misfit(Format {}).map(refusal)
    == "Set 1 isn’t finished, so the next can’t have begun."
}

test "whatever is tapped in the form is refused, or gives a score that has a chance" (
  setup: Setup,
  seed: u32,
) {
  set_time_limit(120s)
  odds = Odds(setup.format, Pair { player: 55, opponent: 55 })
  var rng = random.new(seed), draft = Draft(line_of("0-0"), are_points_stated: true)
  for _ in 0..200 {
    counts = tally(rng.below(10) * rng.below(2), rng.below(10))
    match rng.below(4) {
      0 => draft.entered.game = tally(rng.below(5), rng.below(5))
      1 => draft.entered.tiebreak = tally(counts.opponent * 3, counts.opponent * 3 + rng.below(3))
      2 => draft.games[draft.sets_shown(setup.format) - 1] = counts
      else =>
        draft.games[draft.sets_shown(setup.format) - 1] = tally(counts.opponent, counts.player)
    }

    line = draft.scoreline(setup.format)
    reached = setup.start().skipped_to(line) else continue
    expect reached.scoreline() == line and 0.0 <= odds.chance(reached.score) <= 1.0
  }
}
