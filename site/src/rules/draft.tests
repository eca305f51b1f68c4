import ./helpers { line_of, tally }

test "a draft that isn't touched gives back its score, and shows the set in play" {
  (text, shown) = each(
    ("0-0", 1),
    ("6-4", 2),
    ("6-4 0-0, 40-AD", 2),
    ("6-4 6-6, tiebreak 9-8", 2),
    ("6-4 6-0", 2),
  )
  draft = Draft(line_of(text))
  expect draft.scoreline(Format {}) == line_of(text) and draft.sets_shown(Format {}) == shown
}

test "a game's points aren't carried into a tiebreak or a final score" {
  var draft = Draft(line_of("6-4 2-1, 30-15"))
  draft.games[1] = tally(6, 6)
  expect draft.scoreline(Format {}) == line_of("6-4 6-6")
  draft.games[1] = tally(6, 1)
  expect draft.scoreline(Format {}) == line_of("6-4 6-1")
}

test "reopening a set doesn't hide the games of the next" {
  var draft = Draft(line_of("6-4 2-1"))
  draft.games[0] = tally(5, 4)
  expect draft.scoreline(Format {}).misfit(Format {}).map(refusal)
    == "Set 1 isn’t finished, so the next can’t have begun."
}
