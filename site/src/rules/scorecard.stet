// The record of a match. Other files can't write its fields, so these are the only ways to change
// it.
import json { Json }
import ./correction { Correction, Role, corrected, role_at, roles }
import ./entry { Entry, Gap, Retirement }
import ./point { Point }
import ./score { Score }
import ./scoreline { Scoreline }
import ./side { Side }
import ./standing { Standing }
import ./timeline { Setup, Timeline, replay, score_after, standing_after }

pub type Scorecard {
  pub readonly setup: Setup,
  // These include any that a correction has left beyond the end of the match.
  pub readonly entries: List<Entry> = [],
  pub readonly is_second_serve: Bool = false,
}
  // Nothing goes around the preview, including a method that's added later.
  claim every pub method except [correct, accept] { @setup == old @setup }
  claim every pub method except [correct, accept, discard_leftovers] {
    @entries.size >= (old @entries).size and @entries[..(old @entries).size] == old @entries
  }

// The old name is kept so that a tab with the old page finds a match unreadable, and not empty.
pub Scorecard is Json {
  version = 2
  entries as "points"

  fn upgrade(take old: ScorecardV1) -> Scorecard {
    Scorecard {
      setup: old.setup,
      entries: old.points.map(point => Entry.point(point)),
      is_second_serve: old.is_second_serve,
    }
  }
}

// A scorecard as it was saved before there were gaps.
data ScorecardV1 { setup: Setup, points: List<Point> = [], is_second_serve: Bool = false }
pub ScorecardV1 is Json

// A correction that's waiting for a yes. Only `Scorecard.correct` can make one.
pub type Preview {
  pub readonly correction: Correction,
  pub readonly before: Scorecard,
  pub readonly after: Scorecard,
}

pub fn Scorecard.new(setup: Setup, take entries: List<Entry> = []) -> Scorecard {
  Scorecard { setup, entries }
}

pub fn Scorecard.timeline(self) -> Timeline { replay(@setup, @entries) }

pub spec fn Scorecard.score(self) -> Score { score_after(@setup, @entries) }

pub spec fn Scorecard.standing(self) -> Standing { standing_after(@setup, @entries) }

pub fn Scorecard.is_decided(self) -> Bool { @timeline().standing.is_decided() }

pub fn Scorecard.leftovers(self) -> [Entry] {
  // Every entry is either played or left over.
  claim @timeline().steps.map(step => step.entry()) + result == @entries

  // An entry is left over only if the match was already won without it.
  claim result.is_empty()
    or standing_after(@setup, @entries[..@entries.size - result.size]).is_decided()

  @entries[@timeline().steps.size..]
}

pub fn Scorecard.discard_leftovers(edit self) {
  claim @entries == (old self).timeline().steps.map(step => step.entry())
  claim @standing() == (old self).standing()

  @entries.truncate(@timeline().steps.size)
}

pub fn Scorecard.award(edit self, winner: Side) {
  spec point = Point { winner, had_fault: old @is_second_serve }
  claim @entries
    == if (old self).standing().is_decided() {
      old @entries
    } else {
      old @entries + [Entry.point(point)]
    }

  claim not @is_second_serve

  @add(Point { winner, had_fault: @is_second_serve })
}

// A first fault changes no score, and a second gives just one point, to the receiver.
pub fn Scorecard.fault(edit self) {
  spec before = (old self).standing()
  spec lost = Point {
    winner: before.score.server().other(),
    had_fault: true,
    ending: :double_fault,
  }

  claim if before.is_decided() {
    @entries == old @entries and not @is_second_serve
  } else if old @is_second_serve {
    @entries == old @entries + [Entry.point(lost)] and not @is_second_serve
  } else {
    @entries == old @entries and @is_second_serve
  }

  standing = @timeline().standing
  if @is_second_serve {
    @add(Point { winner: standing.score.server().other(), had_fault: true, ending: :double_fault })
  } else {
    @is_second_serve = not standing.is_decided()
  }
}

// Records a gap that ends at `line`, unless that doesn't fit or is already the score.
pub fn Scorecard.set_score(edit self, line: Scoreline) {
  spec before = standing_after(old @setup, old @entries)
  spec gap = Gap { reached: line, had_fault: old @is_second_serve }
  claim if before.misfit(line) is none and line != before.scoreline() {
    @entries == old @entries + [Entry.gap(gap)] and not @is_second_serve
  } else {
    self == old self
  }

  standing = @timeline().standing
  if standing.misfit(line) is not none or line == standing.scoreline() { return }
  @entries.push(:gap(Gap { reached: line, had_fault: @is_second_serve }))
  @is_second_serve = false
}

pub fn Scorecard.retire(edit self, side: Side) {
  spec retirement = Retirement { side, had_fault: old @is_second_serve }
  claim if (old self).standing().is_decided() {
    self == old self
  } else {
    @entries == old @entries + [Entry.retirement(retirement)] and not @is_second_serve
  }

  if @is_decided() { return }
  @entries.push(:retirement(Retirement { side, had_fault: @is_second_serve }))
  @is_second_serve = false
}

pub fn Scorecard.take_back_fault(edit self) {
  claim @entries == old @entries and not @is_second_serve

  @is_second_serve = false
}

// With leftovers there's no one last entry to take back, so they have to be reviewed first.
pub fn Scorecard.can_undo(self) -> Bool {
  spec was_last_played =
    @entries.size > 0 and not standing_after(@setup, @entries[..@entries.size - 1]).is_decided()
  claim result == (@is_second_serve or was_last_played)

  @is_second_serve or (not @entries.is_empty() and @leftovers().is_empty())
}

fn Scorecard.add(edit self, point: Point) {
  if not @is_decided() { @entries.push(:point(point)) }
  @is_second_serve = false
}

// Every game, set and match ends on the same point as before, and is won by the same side. Every
// gap or retirement still counts, or is still struck out or left over.
spec fn keeps_boundaries(before: Scorecard, after: Scorecard, correction: Correction) -> Bool {
  adds_no_end = if correction is :insert(at, _) {
    role_at(after.setup, after.entries, at) is not :wins(_, _)
  } else {
    true
  }

  adds_no_end and every i in 0..before.entries.size {
    match correction.new_index(i) {
      some(j) => role_at(after.setup, after.entries, j) == role_at(before.setup, before.entries, i)
      none => role_at(before.setup, before.entries, i) is not :wins(_, _)
    }
  }
}

// Applies a correction at once if it moves no game's boundary and isn't about a gap or a
// retirement. Otherwise it changes nothing, and returns a preview for `accept`.
pub fn Scorecard.correct(edit self, correction: Correction) -> Preview? {
  require correction.is_in_range(@entries)
  spec is_always_previewed = correction.is_always_previewed(old @entries)
  claim match result {
    none => keeps_boundaries(old self, self, correction) and not is_always_previewed
    some(preview) => self == old self
      and preview.before == self
      and (is_always_previewed or not keeps_boundaries(self, preview.after, correction))
  }

  // No other point or gap is lost or changed, wherever the match now ends.
  claim (result?.after else self).entries == corrected(old @entries, correction)
  claim (result?.after else self).setup
    == if correction is :set_up(setup) { setup } else { old @setup }

  // A standing fault belongs to the point that's being played, whoever turns out to be serving it.
  // Undo goes back to an earlier point, and so to that point's fault. So does removing a
  // retirement. This is kept apart from `has_fault_after`, which it checks.
  spec has_fault = match correction {
    :take_back(at) => (old @entries)[at].had_fault()
    :remove(at) if (old @entries)[at] is :retirement(retirement) => retirement.had_fault
    else => old @is_second_serve
  }

  claim (result?.after else self).is_second_serve
    == (has_fault and not (result?.after else self).standing().is_decided())

  var after = self
  correction.apply(edit after.entries)
  if correction is :set_up(setup) { after.setup = setup }
  after.is_second_serve = @has_fault_after(correction) and not after.is_decided()

  if correction.is_always_previewed(@entries)
      or correction.moves_a_boundary(roles(@setup, @entries), roles(after.setup, after.entries)) {
    return Preview { correction, before: copy self, after }
  }

  self = after
  none
}

// Whether a fault is standing after this correction, if the match goes on.
fn Scorecard.has_fault_after(self, correction: Correction) -> Bool {
  match correction {
    :take_back(at) => @entries[at].had_fault()
    :remove(at) if @entries[at] is :retirement(retirement) => retirement.had_fault
    else => @is_second_serve
  }
}

// Returns false if the card has changed since the preview was made, as it might in another tab.
pub fn Scorecard.accept(edit self, preview: Preview) -> Bool {
  claim result == (old self == preview.before)
  claim self == if result { preview.after } else { old self }

  if self != preview.before { return false }
  self = preview.after
  true
}
