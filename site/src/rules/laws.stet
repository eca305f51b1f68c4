// What a player would expect of any scorer. Each law is proved for every format and every score.
//
// A law stands by itself and is only there to be proved, and every one is in a file whose name ends
// in laws.stet. The code keeps just the claims on its own functions and types, with their terms.
// A claim can't make a call that edits, so a law that needs one takes the steps itself, and is
// proved to return true.
import ./format { Format, Preset }
import ./rulebook {
  ends_game, ends_match, ends_set, games_each_at_tiebreak, has_won_match, is_in_fast4_tiebreak,
  is_in_play, is_in_tiebreak, takes_game, takes_set, tiebreak_target,
}
import ./score { Score }
import ./scoreline { Scoreline }
import ./side { Side, Tally }
import ./standing { Standing }

// These are the only helpers that the rulebook shares with the code.
pub proof fn a_tally_is_read_as_it_is_written(tally: Tally, side: Side) {
  claim side.other() != side
  claim tally.get(:player) == tally.player and tally.get(:opponent) == tally.opponent
  claim tally.total() == tally.player + tally.opponent
}

pub proof fn a_match_begins_at_love_all(format: Format, first_server: Side) {
  spec score = Score(format, first_server)
  claim score.sets.total() == 0 and score.games.total() == 0 and score.points.total() == 0
  claim score.format == format and score.server() == first_server
  claim is_possible(score)
}

pub proof fn every_point_counts_until_the_match_is_over(score: Score, side: Side) {
  claim score.is_won_on_court() == not is_in_play(score)
  claim (score.after(side) != score) == is_in_play(score)
  claim score.after(side).format == score.format
}

pub proof fn a_tiebreak_begins_where_the_format_says(score: Score) {
  require is_in_play(score)
  claim score.is_tiebreak() == is_in_tiebreak(score)
  claim if is_in_tiebreak(score) { tiebreak_target(score) == score.game_kind().target }
}

// This gives every figure on the scoreboard, so it says when games, tiebreaks and sets end.
pub proof fn a_point_adds_one_point_game_or_set(score: Score, side: Side) {
  require is_in_play(score)

  spec next = score.after(side)
  claim (next.sets, next.games, next.points)
    == if ends_set(score, side) {
      (score.sets.plus_one(side), Tally {}, Tally {})
    } else if ends_game(score, side) {
      (score.sets, score.games.plus_one(side), Tally {})
    } else {
      (score.sets, score.games, score.points.plus_one(side))
    }
}

pub proof fn the_match_goes_to_whoever_first_has_enough_sets(score: Score, side: Side) {
  require is_in_play(score)
  claim score.winner_on_court() is none
  claim score.after(side).winner_on_court()
    == if ends_match(score, side) { some(side) } else { none }
}

pub proof fn a_preset_takes_the_sets_that_its_name_says(preset: Preset) {
  claim preset.format.sets_to_win == match preset {
    :one_set | :pro_set | :tiebreak_only => 1
    :best_of_three | :match_tiebreak | :short_sets | :fast4 => 2
    :grand_slam => 3
  }
}

pub proof fn the_serve_changes_with_the_game(score: Score, side: Side) {
  require is_in_play(score) and not is_in_tiebreak(score)
  claim (score.after(side).server() != score.server()) == ends_game(score, side)
}

pub proof fn the_serve_rotates_in_a_tiebreak(score: Score, side: Side) {
  require is_in_play(score) and is_in_tiebreak(score) and not ends_game(score, side)

  spec next = score.after(side)
  spec played = next.points.total()
  spec changes = next.server() != score.server()
  claim if is_in_fast4_tiebreak(score) {
    changes == (played == 2 or played == 4 or played == 6)
  } else {
    changes == (played % 2 == 1)
  }
}

// Whoever serves first in a game or a tiebreak receives first in the next, even across sets.
pub proof fn the_first_serve_alternates(score: Score, side: Side) {
  require is_in_play(score)

  spec next = score.after(side)
  claim if score.points.total() == 0 { score.server() == score.opener }
  claim if ends_game(score, side) {
    next.server() != score.opener
  } else {
    next.opener == score.opener
  }
}

// A tiebreak counts as one game of its set.
pub proof fn ends_change_after_odd_games_and_every_six_tiebreak_points(score: Score, side: Side) {
  require is_in_play(score)

  spec games_played = score.games.total() + 1
  spec points_played = score.points.total() + 1
  claim score.changes_ends_after(side)
    == if ends_game(score, side) {
      games_played % 2 == 1 and not ends_match(score, side)
    } else if is_in_fast4_tiebreak(score) {
      points_played == 4
    } else {
      is_in_tiebreak(score) and points_played % 6 == 0
    }
}

pub proof fn a_tiebreak_is_followed_by_a_change_of_ends(score: Score, side: Side) {
  require is_in_play(score) and is_in_tiebreak(score) and ends_game(score, side)
  claim score.changes_ends_after(side) == is_in_play(score.after(side))
}

// Nobody has to play on in a game or a set that they've won, no set runs past its tiebreak, and a
// match never has two winners.
spec fn is_possible(score: Score) -> Bool {
  every side: Side {
    not takes_game(score, score.points.get(side), score.points.get(side.other()))
      and not takes_set(score, score.games.get(side), score.games.get(side.other()))
      and score.games.get(side) <= games_each_at_tiebreak(score.format.set_kind)
      and score.sets.get(side) <= score.format.sets_to_win
      and not (has_won_match(score, side) and has_won_match(score, side.other()))
  }
}

pub proof fn no_point_leads_to_an_impossible_score(score: Score, side: Side) {
  require is_possible(score)
  claim is_possible(score.after(side))
}

pub proof fn no_gap_leads_to_an_impossible_score(before: Standing, line: Scoreline) {
  claim if before.skipped_to(line) returns some(after) { is_possible(after.score) }
}
