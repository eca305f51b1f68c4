test "a format is described in full" {
  expect Preset.best_of_three.format.description()
    == "Best of 3 sets to 6 games, with a tiebreak to 7 at 6–6."
  expect Preset.match_tiebreak.format.description()
    == "Best of 3 sets to 6 games, with a tiebreak to 7 at 6–6. A tiebreak to 10 replaces the final set."
  expect Preset.short_sets.format.description()
    == "Best of 3 sets to 4 games, with a tiebreak to 7 at 4–4. A tiebreak to 10 replaces the final set."
  expect Preset.one_set.format.description() == "One set to 6 games, with a tiebreak to 7 at 6–6."
  expect Preset.pro_set.format.description() == "One set to 8 games, with a tiebreak to 7 at 8–8."
  expect Preset.fast4.format.description()
    == "Best of 3 sets to 4 games, with a tiebreak to 5 at 3–3. One point decides a game at deuce."
  expect Preset.grand_slam.format.description()
    == "Best of 5 sets to 6 games, with a tiebreak to 7 at 6–6. The final set’s tiebreak goes to 10."
  expect Preset.tiebreak_only.format.description() == "One tiebreak to 10 points, won by two."
  expect Format { sets_to_win: 1, final_set: :with_long_tiebreak }.description()
    == "One set to 6 games, with a tiebreak to 10 at 6–6."
  expect Format { final_set: :tiebreak_to_7 }.description()
    == "Best of 3 sets to 6 games, with a tiebreak to 7 at 6–6. A tiebreak to 7 replaces the final set."
}
