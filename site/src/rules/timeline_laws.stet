// The same points and format always give the same score and server.
import ./entry { Entry }
import ./timeline { Setup, standing_after }

spec fn differ_only_in_notes(a: Entry, b: Entry) -> Bool {
  match (a, b) {
    (:point(first), :point(second)) => first.winner == second.winner
    (:gap(first), :gap(second)) => first.reached == second.reached
    (:retirement(first), :retirement(second)) => first.side == second.side
    else => false
  }
}

// The server and the changes of ends are read from the Standing, so they agree as well.
pub proof fn the_same_winners_give_the_same_score(setup: Setup, first: [Entry], second: [Entry]) {
  require first.size == second.size
  require every i in 0..first.size { differ_only_in_notes(first[i], second[i]) }
  claim standing_after(setup, first) == standing_after(setup, second)

  if first.size > 0 {
    the_same_winners_give_the_same_score(setup, first[..first.size - 1], second[..second.size - 1])
  }
}
