// A retirement decides the match and changes nothing else.
import ./correction { Correction }
import ./entry { Entry }
import ./rulebook { has_won_match, is_in_play }
import ./scorecard { Scorecard }
import ./scoreline { Scoreline }
import ./side { Side }
import ./standing { Standing }
import ./timeline { Setup, can_be_played, standing_after }

pub proof fn a_match_ends_just_by_its_score_or_a_retirement(standing: Standing) {
  claim standing.is_decided() == (not is_in_play(standing.score) or standing.retired is not none)
}

// This is for any record that ends in a retirement, so it also holds after a correction.
pub proof fn the_other_player_wins_at_the_same_score(setup: Setup, entries: [Entry], side: Side) {
  require entries.last() is some(:retirement(retirement)) and retirement.side == side

  spec before = standing_after(setup, entries[..entries.size - 1])
  spec after = standing_after(setup, entries)
  claim after.score == before.score and after.sets == before.sets
  claim if is_in_play(before.score) and before.retired is none {
    after.decided_for() == side.other()
  }
}

// Nobody loses a match that they won on the court, or by a retirement that wasn't recorded.
pub proof fn nobody_is_robbed(setup: Setup, entries: [Entry], side: Side) {
  require can_be_played(setup, entries)

  spec standing = standing_after(setup, entries)
  claim standing.retired is none or is_in_play(standing.score)
  claim standing.retired != side
    or any entry in entries { entry is :retirement(retirement) and retirement.side == side }

  claim if standing.decided_for() == side.other() {
    has_won_match(standing.score, side.other()) or standing.retired == side
  }

  if entries.size > 0 { nobody_is_robbed(setup, entries[..entries.size - 1], side) }
}

// The figures, the chart and the biggest and turning points are worked out from these plays.
pub fn it_changes_no_point_that_was_played(take card: Scorecard, side: Side) -> Bool {
  claim result

  before = card.timeline()
  card.retire(side)
  after = card.timeline()
  prove every i, step in before.steps { after.steps[i].as_play() == step.as_play() }
  prove after.steps[..before.steps.size].filter_map(step => step.as_play()) == before.plays
  after.plays == before.plays
    and after.standing.score == before.standing.score
    and after.standing.sets == before.standing.sets
}

pub fn nothing_is_recorded_after_it(
  take card: Scorecard,
  retired: Side,
  side: Side,
  line: Scoreline,
) -> Bool {
  proved require not card.standing().is_decided()
  claim result

  card.retire(retired)
  var awarded = copy card, faulted = copy card, set = copy card, retired_again = copy card
  awarded.award(side)
  faulted.fault()
  set.set_score(line)
  retired_again.retire(side)
  awarded == card and faulted == card and set == card and retired_again == card
}

pub fn taking_it_back_is_previewed_and_leaves_the_card_as_it_was(
  take card: Scorecard,
  side: Side,
  is_undo: Bool,
) -> Bool {
  proved require not card.standing().is_decided()
  claim result

  before = copy card
  card.retire(side)
  at = before.entries.size
  correction: Correction = if is_undo { :take_back(at) } else { :remove(at) }
  preview = card.correct(correction) else return false
  card.can_undo() and card.accept(preview) and card == before
}
