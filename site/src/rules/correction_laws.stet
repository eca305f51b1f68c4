// What the rule for previews takes for granted: where each entry goes, and where a game ends.
import ./correction { Correction, corrected, role_of }
import ./entry { Entry }
import ./score { Score }
import ./side { Side }

pub proof fn new_index_follows_its_entry(entries: [Entry], correction: Correction, index: Size) {
  require correction.is_in_range(entries) and index < entries.size

  spec after = corrected(entries, correction)
  claim match correction.new_index(index) {
    some(found) => after[found] == entries[index]
      or (correction is :change(at, _) and at == index and found == at)
    none => after == entries[..index] + entries[index + 1..]
  }
}

// A point counts as the end of a game, a set or the match just when the scoreboard shows one.
pub proof fn a_game_ends_where_the_scoreboard_says(score: Score, winner: Side) {
  spec next = score.after(winner)
  spec role = role_of(score, winner)
  claim (role == :left_over) == score.is_won_on_court()
  claim if role is :wins(prize, side) {
    side == winner
      and (prize == :game) == (next.sets == score.sets)
      and (prize == :whole_match) == next.is_won_on_court()
  }

  claim (role is :wins(_, _)) == (next.games != score.games or next.sets != score.sets)
}
