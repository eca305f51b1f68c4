// What a scorer would expect of several steps taken together.
import ./rulebook { is_in_play }
import ./scorecard { Scorecard }
import ./scoreline { Scoreline }
import ./side { Side }

// No fault carries over from one point to the next, however that point ended.
pub fn one_fault_never_costs_a_point(take card: Scorecard, winner: Side?) -> Bool {
  claim result

  finish_point(edit card, winner)
  score = card.timeline().standing.score
  card.fault()
  card.timeline().standing.score == score
}

pub fn undo_puts_back_the_point_and_its_fault(take card: Scorecard, winner: Side?) -> Bool {
  proved require is_in_play(card.score()) and card.standing().retired is none
  claim result

  if winner is none and not card.is_second_serve { card.fault() }
  before = copy card
  finish_point(edit card, winner)
  if card.correct(:take_back(card.entries.size - 1)) is some(preview) { _ = card.accept(preview) }
  card == before
}

// With no winner, the point ends in a double fault.
fn finish_point(edit card: Scorecard, winner: Side?) {
  if winner is some(side) { return card.award(side) }
  if not card.is_second_serve { card.fault() }
  card.fault()
}

pub fn undo_of_a_gap_is_previewed_and_puts_back_its_fault(
  take card: Scorecard,
  line: Scoreline,
) -> Bool {
  claim result

  before = copy card
  card.set_score(line)
  if card == before { return true }
  preview = card.correct(:take_back(card.entries.size - 1)) else return false
  card.accept(preview) and card == before
}
