// What a change of first server does to a match whose points are already recorded.
import ./correction { role_at, roles }
import ./entry { Entry }
import ./scorecard { Scorecard }
import ./standing { Standing }
import ./timeline { Setup, can_be_played, standing_after }

spec fn differ_only_in_serve(first: Standing, second: Standing) -> Bool {
  (a, b) = (first.score, second.score)
  (a.format, a.sets, a.games, a.points) == (b.format, b.sets, b.games, b.points)
    and first.sets == second.sets
    and first.retired == second.retired
    and a.opener != b.opener
}

// Each game keeps its winner and changes its server, so holds and breaks trade places.
pub proof fn it_changes_every_server_and_no_score(setup: Setup, entries: [Entry], played: Size) {
  require played <= entries.size
  require can_be_played(setup, entries) and can_be_played(setup.with_other_server(), entries)

  spec before = standing_after(setup, entries[..played])
  spec after = standing_after(setup.with_other_server(), entries[..played])
  claim differ_only_in_serve(before, after) and after.score.server() != before.score.server()

  if played > 0 {
    it_changes_every_server_and_no_score(setup, entries, played - 1)
  }
}

pub fn it_applies_with_no_preview(take card: Scorecard) -> Bool {
  claim result

  (setup, other) = (card.setup, card.setup.with_other_server())
  (before, after) = (roles(setup, card.entries), roles(other, card.entries))
  prove every i in 0..card.entries.size {
    role_at(other, card.entries, i) == role_at(setup, card.entries, i)
  } by {
    it_changes_every_server_and_no_score(setup, card.entries, i)
  }

  before == after and card.correct(:set_up(other)) is none
}
