// The terms of tennis, for every law and claim that judges the code. They read just the figures on
// the scoreboard and the choices in the format. Keep them apart from the code and from
// format.stet's tables, however alike they look, or one slip would change both it and its judge.
import ./format { Format, SetKind }
import ./score { Score }
import ./side { Side, Tally }

pub spec fn has_won_match(score: Score, side: Side) -> Bool {
  score.sets.get(side) >= score.format.sets_to_win
}

pub spec fn is_in_play(score: Score) -> Bool {
  not has_won_match(score, :player) and not has_won_match(score, :opponent)
}

pub spec fn games_for_set(kind: SetKind) -> Int {
  match kind {
    :short | :fast4 => 4
    :standard => 6
    :pro => 8
  }
}

pub spec fn games_each_at_tiebreak(kind: SetKind) -> Int {
  if kind == :fast4 { 3 } else { games_for_set(kind) }
}

// The points that the current tiebreak is played to, or none in an ordinary game.
pub spec fn tiebreak_target(score: Score) -> Int? {
  format = score.format
  is_last_set = score.sets.total() + 1 == 2 * format.sets_to_win - 1
  if is_last_set and format.final_set == :tiebreak_to_10 { return 10 }
  if is_last_set and format.final_set == :tiebreak_to_7 { return 7 }

  level = games_each_at_tiebreak(format.set_kind)
  if score.games.player != level or score.games.opponent != level { return none }
  if is_last_set and format.final_set == :with_long_tiebreak { return 10 }
  if format.set_kind == :fast4 { 5 } else { 7 }
}

pub spec fn is_in_tiebreak(score: Score) -> Bool { tiebreak_target(score) is not none }

pub spec fn is_in_fast4_tiebreak(score: Score) -> Bool { tiebreak_target(score) == 5 }

// The game or tiebreak in play, and how often the ends have changed within it.
pub spec fn spell_of(score: Score) -> (Tally, Tally, Int) {
  played = score.points.player + score.points.opponent
  changes = match tiebreak_target(score) {
    none => 0
    some(5) => if played < 4 { 0 } else { 1 }
    some(_) => played / 6
  }

  (score.sets, score.games, changes)
}

// Whether `won` points against `lost` are enough for the current game or tiebreak.
pub spec fn takes_game(score: Score, won: Int, lost: Int) -> Bool {
  match tiebreak_target(score) {
    none => won >= 4 and won - lost >= (if score.format.is_no_ad { 1 } else { 2 })
    some(5) => won >= 5 and won > lost
    some(target) => won >= target and won - lost >= 2
  }
}

// Whether `won` games against `lost` are enough for the set, without a tiebreak.
pub spec fn takes_set(score: Score, won: Int, lost: Int) -> Bool {
  won >= games_for_set(score.format.set_kind) and won - lost >= 2
}

// Whether the next point ends a game or a tiebreak, if `side` wins it.
pub spec fn ends_game(score: Score, side: Side) -> Bool {
  takes_game(score, score.points.get(side) + 1, score.points.get(side.other()))
}

pub spec fn ends_set(score: Score, side: Side) -> Bool {
  has_enough = takes_set(score, score.games.get(side) + 1, score.games.get(side.other()))
  ends_game(score, side) and (is_in_tiebreak(score) or has_enough)
}

pub spec fn ends_match(score: Score, side: Side) -> Bool {
  ends_set(score, side) and score.sets.get(side) + 1 == score.format.sets_to_win
}

spec fn is_just_a_tiebreak(format: Format, set_index: Int) -> Bool {
  set_index + 1 == 2 * format.sets_to_win - 1
    and format.final_set is :tiebreak_to_10 | :tiebreak_to_7
}

// Whether a set can stand at these games with more to play. Sets are counted from 0.
pub spec fn set_goes_on(format: Format, set_index: Int, won: Int, lost: Int) -> Bool {
  level = if is_just_a_tiebreak(format, set_index) {
    0
  } else {
    games_each_at_tiebreak(format.set_kind)
  }

  0 <= won <= level
    and 0 <= lost <= level
    and (max(won, lost) < games_for_set(format.set_kind) or -2 < won - lost < 2)
}

// Whether these games are just one more than a set could go on from.
pub spec fn set_ends_at(format: Format, set_index: Int, games: Tally) -> Bool {
  (won, lost) = (max(games.player, games.opponent), min(games.player, games.opponent))
  set_goes_on(format, set_index, won - 1, lost) and not set_goes_on(format, set_index, won, lost)
}
