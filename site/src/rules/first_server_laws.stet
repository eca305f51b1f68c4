// What a change of first server does to a match whose points are already recorded.
import ./correction { role_at }
import ./entry { Entry }
import ./score { Score }
import ./scorecard { Scorecard }
import ./side { Side }
import ./timeline { Setup, score_after }

spec fn differ_only_in_serve(a: Score, b: Score) -> Bool {
  (a.format, a.sets, a.games, a.points) == (b.format, b.sets, b.games, b.points)
    and a.opener != b.opener
}

// Each game keeps its winner and changes its server, so holds and breaks trade places.
pub proof fn it_changes_every_server_and_no_score(setup: Setup, entries: [Entry], played: Size) {
  require played <= entries.size

  spec before = score_after(setup, entries[..played])
  spec after = score_after(setup.with_other_server(), entries[..played])
  claim differ_only_in_serve(before, after) and after.server() != before.server()

  // The induction needs to know that no tally overflows.
  claim is_at_most(before, played)

  if played > 0 {
    it_changes_every_server_and_no_score(setup, entries, played - 1)
  }
}

pub fn it_applies_with_no_preview(take card: Scorecard) -> Bool {
  claim result

  (setup, other) = (card.setup, card.setup.with_other_server())
  prove every i in 0..card.entries.size {
    role_at(other, card.entries, i) == role_at(setup, card.entries, i)
  } by {
    it_changes_every_server_and_no_score(setup, card.entries, i)
  }

  card.correct(:set_up(other)) is none
}

spec fn is_at_most(score: Score, limit: Int) -> Bool {
  every side: Side {
    score.points.get(side) <= limit and score.games.get(side) <= limit
  }
}
