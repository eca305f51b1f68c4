// The score is worked out afresh by playing the recorded points and gaps in order.
import json { Json }
import ./entry { Entry, Gap, Retirement }
import ./format { Format }
import ./point { Ending, Point }
import ./score { Prize, Score }
import ./side { Side }
import ./standing { Standing }

// This is all that the score depends on, apart from who won each point and where each gap ends.
pub data Setup { format: Format = Format {}, first_server: Side = :player }
pub Setup is Json

pub fn Setup.with_other_server(self) -> Setup {
  Setup { ..self, first_server: @first_server.other() }
}

// A point, with the score at which it was played. `index` is its position among the points, and
// `at` is its position in the record, which has the gaps too.
pub data Play { key index: Size, at: Size, point: Point, before: Score }

// A gap, with the score at which it began. It `swaps_ends` if the players seem to have changed ends
// an odd number of times during it.
pub data Skip { at: Size, gap: Gap, before: Score, is_struck_out: Bool, swaps_ends: Bool }

// A retirement, with the score at which play stopped.
pub data Stop { at: Size, retirement: Retirement, before: Score }

pub type Step = play(Play) | skip(Skip) | stop(Stop)

// There's a step for each entry up to the end of the match, and `plays` has just the points.
pub data Timeline { steps: List<Step>, plays: List<Play>, standing: Standing }

pub fn Setup.start(self) -> Standing { Standing { score: Score(@format, @first_server) } }

// A gap that doesn't fit changes nothing.
pub fn advance(take standing: Standing, entry: Entry) -> Standing {
  match entry {
    :point(point) => standing.after(point.winner)
    :gap(gap) => standing.skipped_to(gap.reached) else standing
    :retirement(retirement) => standing.after_retirement(retirement.side)
  }
}

// This is the definition of the score, which `replay` is proved to follow.
pub spec fn standing_after(setup: Setup, entries: [Entry]) -> Standing {
  last = entries.last() else return setup.start()
  before = standing_after(setup, entries[..entries.size - 1])
  match last {
    :point(point) => before.after(point.winner)
    :gap(gap) => before.skipped_to(gap.reached) else before
    :retirement(retirement) => before.after_retirement(retirement.side)
  }
}

pub spec fn score_after(setup: Setup, entries: [Entry]) -> Score {
  standing_after(setup, entries).score
}

// No count overflows along the way, as it would at 2^63 points.
pub spec fn can_be_played(setup: Setup, entries: [Entry]) -> Bool {
  every i, entry in entries {
    advance(standing_after(setup, entries[..i]), entry) returns _
  }
}

// Plays the entries until they run out or the match is won.
pub fn replay(setup: Setup, entries: [Entry]) -> Timeline {
  claim result.standing == standing_after(setup, entries)
  claim result.steps.size <= entries.size
  claim result.steps.size == entries.size or result.standing.is_decided()
  claim result.standing == standing_after(setup, entries[..result.steps.size])
  claim result.steps.size == entries.size
    or standing_after(setup, entries[..entries.size - 1]).is_decided()
  claim every i, step in result.steps {
    step.at() == i
      and step.entry() == entries[i]
      and not standing_after(setup, entries[..i]).is_decided()
      and step.before() == score_after(setup, entries[..i])
  }

  // No point is invented or dropped, and only points are numbered.
  claim result.plays.map(play => play.point)
    == entries[..result.steps.size].filter_map(entry => entry.as_point())
  claim result.plays == result.steps.filter_map(step => step.as_play())
  claim every i, play in result.plays { play.index == i }
  claim every i, step in result.steps {
    if step is :play(play) {
      play.index == entries[..i].filter_map(entry => entry.as_point()).size
    }
  }

  var standing = setup.start()
  var steps = List<Step>(), plays = List<Play>()
  for at, entry in entries {
    invariant standing == standing_after(setup, entries[..at])
    invariant steps.size <= at and standing == standing_after(setup, entries[..steps.size])
    invariant steps.size == at or standing.is_decided()
    invariant steps.size == at or standing_after(setup, entries[..at - 1]).is_decided()

    if standing.is_decided() { continue }
    match entry {
      :point(point) => {
        play = Play { index: plays.size, at, point, before: standing.score }
        plays.push(play)
        steps.push(:play(play))
      }
      :gap(gap) => steps.push(:skip(skip_from(standing, at, gap)))
      :retirement(retirement) => steps.push(:stop(Stop { at, retirement, before: standing.score }))
    }

    standing = advance(standing, entry)
  }

  Timeline { steps, plays, standing }
}

fn skip_from(standing: Standing, at: Size, gap: Gap) -> Skip {
  reached = standing.skipped_to(gap.reached)
  swaps_ends = reached is some(after)
    and after.likely_changes_of_ends() % 2 != standing.likely_changes_of_ends() % 2
  Skip { at, gap, before: standing.score, is_struck_out: reached is none, swaps_ends }
}

// For each stretch of unseen play, how many points were recorded before it.
pub fn Timeline.unseen_stretches(self) -> List<Size> {
  var found = List<Size>(), played: Size = 0
  for step in @steps {
    if step is :play(_) {
      played += 1
    } else if step is :skip(_) and step.counts() and found.last() != played {
      found.push(played)
    }
  }

  found
}

// The latest step, passing over any gap that's struck out.
pub fn Timeline.latest(self) -> Step? { @steps.last_where(step => step.counts()) }

// The point that led to the present score. That's none just after a gap or a retirement.
pub fn Timeline.last_play(self) -> Play? { @latest()?.as_play() }

// Whether the players are now at the opposite ends from those where they began. After a tiebreak
// that ended unseen, this is a guess.
pub fn Timeline.are_ends_swapped(self) -> Bool {
  spec changes = @plays.count(play => play.before.changes_ends_after(play.point.winner))
  claim result == ((changes + @steps.count(swaps_ends_unseen)) % 2 == 1)

  (@plays.count(play => play.changes_ends()) + @steps.count(swaps_ends_unseen)) % 2 == 1
}

fn swaps_ends_unseen(step: Step) -> Bool { step is :skip(skip) and skip.swaps_ends }

pub fn Step.counts(self) -> Bool {
  if self is :skip(skip) { not skip.is_struck_out } else { true }
}

pub fn Step.as_play(self) -> Play? {
  if self is :play(play) { play } else { none }
}

pub fn Step.at(self) -> Size {
  match self {
    :play(play) => play.at
    :skip(skip) => skip.at
    :stop(stop) => stop.at
  }
}

pub fn Step.entry(self) -> Entry {
  match self {
    :play(play) => :point(play.point)
    :skip(skip) => :gap(skip.gap)
    :stop(stop) => :retirement(stop.retirement)
  }
}

pub fn Step.before(self) -> Score {
  match self {
    :play(play) => play.before
    :skip(skip) => skip.before
    :stop(stop) => stop.before
  }
}

pub fn Play.after(self) -> Score { @before.after(@point.winner) }

pub fn Play.prize(self) -> Prize { @before.prize_for(@point.winner) }

pub fn Play.changes_ends(self) -> Bool { @before.changes_ends_after(@point.winner) }

pub fn Play.server(self) -> Side { @before.server() }

pub fn Play.server_won(self) -> Bool { @point.winner == @server() }

pub fn Play.possible_endings(self) -> List<Ending> {
  Ending.all.filter(ending => ending.is_possible(@server_won()))
}

// A correction can leave an ace with the receiver. That note stays in the record, but isn't
// counted.
pub fn Play.ending(self) -> Ending? {
  ending = try @point.ending
  if ending.is_possible(@server_won()) { ending } else { none }
}

pub fn Play.missed_first_serve(self) -> Bool { @point.had_fault or @ending() == :double_fault }
