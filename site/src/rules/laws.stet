// What a player would expect of any scorer. Each law is proved for every format and every score.
import ./score { Score }
import ./side { Side }

pub proof fn losing_a_point_wins_nothing(score: Score, loser: Side) {
  spec next = score.after(loser.other())
  claim next.points.get(loser) <= score.points.get(loser)
  claim next.games.get(loser) <= score.games.get(loser)
  claim next.sets.get(loser) == score.sets.get(loser)
  claim if not score.is_over() { next.winner() != loser }
}

pub proof fn every_point_counts_until_the_match_is_over(score: Score, side: Side) {
  claim (score.after(side) == score) == score.is_over()
}

pub proof fn a_game_takes_four_points_and_a_lead_of_two(score: Score, side: Side) {
  require not score.is_over() and not score.is_tiebreak()

  spec won = score.points.get(side) + 1
  spec lost = score.points.get(side.other())
  spec ends_game = score.after(side).points.total() == 0
  claim ends_game == (won >= 4 and won - lost >= (if score.format.is_no_ad { 1 } else { 2 }))
}

pub proof fn a_set_takes_a_lead_of_two_or_a_tiebreak(score: Score, side: Side) {
  require not score.is_over()

  spec next = score.after(side)
  spec won = score.games.get(side) + 1
  spec has_enough = won >= score.format.set_kind.games and won >= score.games.get(side.other()) + 2
  claim (next.sets != score.sets)
    == (next.points.total() == 0 and (score.is_tiebreak() or has_enough))
}

pub proof fn the_serve_changes_with_the_game(score: Score, side: Side) {
  require not score.is_over() and not score.is_tiebreak()

  spec next = score.after(side)
  claim (next.server() != score.server()) == (next.points.total() == 0)
}

pub proof fn the_serve_rotates_in_a_tiebreak(score: Score, side: Side) {
  require not score.is_over() and score.is_tiebreak() and score.prize_for(side) == :point

  spec next = score.after(side)
  spec played = next.points.total()
  spec changes = next.server() != score.server()
  claim if score.game_kind() == :short_tiebreak {
    changes == (played == 2 or played == 4 or played == 6)
  } else {
    changes == (played % 2 == 1)
  }
}

// Whoever serves first in a game or a tiebreak receives first in the next, even across sets.
pub proof fn the_first_serve_alternates(score: Score, side: Side) {
  require not score.is_over()

  spec next = score.after(side)
  claim if score.points.total() == 0 { score.server() == score.opener }
  claim if next.points.total() == 0 {
    next.server() != score.opener
  } else {
    next.opener == score.opener
  }
}

pub proof fn ends_never_change_during_an_ordinary_game(score: Score, side: Side) {
  require not score.is_over() and not score.is_tiebreak()
  claim if score.changes_ends_after(side) { score.after(side).points.total() == 0 }
}
