// Every real match meets the conditions in the claims of `biggest` and `turning_points`.
import ./entry { Entry }
import ./odds { Odds }
import ./timeline { Setup, replay }
import ./weights { are_in_play, are_numbered, weigh }

pub proof fn a_match_has_numbered_points(setup: Setup, entries: [Entry], odds: Odds) {
  claim if replay(setup, entries) returns timeline { are_numbered(weigh(timeline.plays, odds)) }
}

pub proof fn a_match_has_its_points_in_play(setup: Setup, entries: [Entry], odds: Odds) {
  claim if replay(setup, entries) returns timeline { are_in_play(weigh(timeline.plays, odds)) }
}
