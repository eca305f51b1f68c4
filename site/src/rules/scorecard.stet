// The record of a match. Other files can't write its fields, so these are the only ways to change
// it.
import json { Json }
import ./correction { Correction, Role, corrected, role_at, roles }
import ./point { Point }
import ./score { Score }
import ./side { Side }
import ./timeline { Setup, Timeline, replay, score_after }

pub type Scorecard {
  pub readonly setup: Setup,
  // These include any points that a correction has left beyond the end of the match.
  pub readonly points: List<Point> = [],
  pub readonly is_second_serve: Bool = false,
}
  // Nothing goes around the preview, including a method that's added later.
  claim every pub method except [correct, accept] { @setup == old @setup }
  claim every pub method except [correct, accept, discard_leftovers] {
    @points.size >= (old @points).size and @points[..(old @points).size] == old @points
  }

pub Scorecard is Json

// A correction that's waiting for a yes. Only `Scorecard.correct` can make one.
pub type Preview {
  pub readonly correction: Correction,
  pub readonly before: Scorecard,
  pub readonly after: Scorecard,
}

pub fn Scorecard.new(setup: Setup, take points: List<Point> = []) -> Scorecard {
  Scorecard { setup, points }
}

pub fn Scorecard.timeline(self) -> Timeline { replay(@setup, @points) }

pub spec fn Scorecard.score(self) -> Score { score_after(@setup, @points) }

pub fn Scorecard.is_over(self) -> Bool { @timeline().score.is_over() }

pub fn Scorecard.leftovers(self) -> [Point] {
  // Every recorded point is either played or left over.
  claim @timeline().plays.map(play => play.point) + result == @points

  // A point is left over only if the match was already won without it.
  claim result.is_empty() or score_after(@setup, @points[..@points.size - result.size]).is_over()

  @points[@timeline().plays.size..]
}

pub fn Scorecard.discard_leftovers(edit self) {
  claim @points == (old self).timeline().plays.map(play => play.point)
  claim @score() == (old self).score()

  @points.truncate(@timeline().plays.size)
}

pub fn Scorecard.award(edit self, winner: Side) {
  spec point = Point { winner, had_fault: old @is_second_serve }
  claim @points == if (old self).score().is_over() { old @points } else { old @points + [point] }
  claim not @is_second_serve

  @add(Point { winner, had_fault: @is_second_serve })
}

// A first fault changes no score, and a second gives just one point, to the receiver.
pub fn Scorecard.fault(edit self) {
  spec before = (old self).score()
  spec lost = Point { winner: before.server().other(), had_fault: true, ending: :double_fault }
  claim if before.is_over() {
    @points == old @points and not @is_second_serve
  } else if old @is_second_serve {
    @points == old @points + [lost] and not @is_second_serve
  } else {
    @points == old @points and @is_second_serve
  }

  score = @timeline().score
  if @is_second_serve {
    @add(Point { winner: score.server().other(), had_fault: true, ending: :double_fault })
  } else {
    @is_second_serve = not score.is_over()
  }
}

pub fn Scorecard.take_back_fault(edit self) {
  claim @points == old @points and not @is_second_serve

  @is_second_serve = false
}

// With leftovers there's no one last point to take back, so they have to be reviewed first.
pub fn Scorecard.can_undo(self) -> Bool {
  spec was_last_played =
    @points.size > 0 and not score_after(@setup, @points[..@points.size - 1]).is_over()
  claim result == (@is_second_serve or was_last_played)

  @is_second_serve or (not @points.is_empty() and @leftovers().is_empty())
}

fn Scorecard.add(edit self, point: Point) {
  if not @is_over() { @points.push(point) }
  @is_second_serve = false
}

// Every game, set and match ends on the same point as before, and is won by the same side.
spec fn keeps_boundaries(before: Scorecard, after: Scorecard, correction: Correction) -> Bool {
  adds_no_end = if correction is :insert(at, _) {
    role_at(after.setup, after.points, at) is not :wins(_, _)
  } else {
    true
  }

  adds_no_end and every i in 0..before.points.size {
    match correction.new_index(i) {
      some(j) => role_at(after.setup, after.points, j) == role_at(before.setup, before.points, i)
      none => role_at(before.setup, before.points, i) is not :wins(_, _)
    }
  }
}

// Applies a correction at once if it moves no game's boundary. Otherwise it changes nothing, and
// returns a preview for `accept`.
pub fn Scorecard.correct(edit self, correction: Correction) -> Preview? {
  require correction.fits(@points)
  claim match result {
    none => keeps_boundaries(old self, self, correction)
    some(preview) => self == old self
      and preview.before == self
      and not keeps_boundaries(self, preview.after, correction)
  }

  // No other point is lost or changed, wherever the match now ends.
  claim (result?.after else self).points == corrected(old @points, correction)
  claim (result?.after else self).setup
    == if correction is :set_up(setup) { setup } else { old @setup }

  // A standing fault belongs to the point that's being played, whoever turns out to be serving it.
  // Undo goes back to an earlier point, and so to that point's fault.
  spec has_fault = if correction is :take_back(at) {
    (old @points)[at].had_fault
  } else {
    old @is_second_serve
  }

  claim (result?.after else self).is_second_serve
    == (has_fault and not (result?.after else self).score().is_over())

  var after = self
  correction.apply(edit after.points)
  if correction is :set_up(setup) { after.setup = setup }
  if correction is :take_back(at) { after.is_second_serve = @points[at].had_fault }
  if after.is_over() { after.is_second_serve = false }

  if correction.moves_a_boundary(roles(@setup, @points), roles(after.setup, after.points)) {
    return Preview { correction, before: copy self, after }
  }

  self = after
  none
}

// Returns false if the card has changed since the preview was made, as it might in another tab.
pub fn Scorecard.accept(edit self, preview: Preview) -> Bool {
  claim result == (old self == preview.before)
  claim self == if result { preview.after } else { old self }

  if self != preview.before { return false }
  self = preview.after
  true
}
