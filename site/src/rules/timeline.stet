// No score is ever stored. It's worked out afresh by playing the recorded points in order.
import json { Json }
import ./format { Format }
import ./point { Ending, Point }
import ./score { Prize, Score }
import ./side { Side }
import ./standing { SetResult, Standing }

// This is all that the score depends on, apart from who won each point.
pub data Setup { format: Format = Format {}, first_server: Side = :player }
pub Setup is Json

// A point, with its position in the record and the score at which it was played.
pub data Play { key index: Size, point: Point, before: Score }

pub data Timeline { plays: List<Play>, score: Score, sets: List<SetResult> }

// This is the definition of the score, which `replay` is proved to follow.
pub spec fn score_after(setup: Setup, points: [Point]) -> Score {
  last = points.last() else return Score(setup.format, setup.first_server)
  score_after(setup, points[..points.size - 1]).after(last.winner)
}

// Plays the points until they run out or the match is won.
pub fn replay(setup: Setup, points: [Point]) -> Timeline {
  claim result.score == score_after(setup, points)
  claim result.plays.size <= points.size
  claim result.plays.size == points.size or result.score.is_over()
  claim result.score == score_after(setup, points[..result.plays.size])
  claim every i, play in result.plays {
    play.index == i
      and play.point == points[i]
      and not play.before.is_over()
      and play.before == score_after(setup, points[..i])
  }

  var standing = Standing { score: Score(setup.format, setup.first_server) }
  var plays = List<Play>()
  for index, point in points {
    if not standing.score.is_over() { plays.push(Play { index, point, before: standing.score }) }
    standing = standing.after(point.winner)
  }

  Timeline { plays, score: standing.score, sets: standing.sets }
}

// The server and the changes of ends are read from the Score, so they agree as well.
pub proof fn the_same_winners_give_the_same_score(setup: Setup, first: [Point], second: [Point]) {
  require first.size == second.size
  require every i in 0..first.size { first[i].winner == second[i].winner }
  claim score_after(setup, first) == score_after(setup, second)

  if first.size > 0 {
    the_same_winners_give_the_same_score(setup, first[..first.size - 1], second[..second.size - 1])
  }
}

pub fn Timeline.standing(self) -> Standing { Standing { score: @score, sets: @sets } }

// Whether the players are now at the opposite ends from those where they began.
pub fn Timeline.are_ends_swapped(self) -> Bool {
  spec changes = @plays.count(play => play.before.changes_ends_after(play.point.winner))
  claim result == (changes % 2 == 1)

  @plays.count(play => play.changes_ends()) % 2 == 1
}

pub fn Play.after(self) -> Score { @before.after(@point.winner) }

pub fn Play.prize(self) -> Prize { @before.prize_for(@point.winner) }

pub fn Play.changes_ends(self) -> Bool { @before.changes_ends_after(@point.winner) }

pub fn Play.server(self) -> Side { @before.server() }

pub fn Play.server_won(self) -> Bool { @point.winner == @server() }

pub fn Play.possible_endings(self) -> List<Ending> {
  Ending.all.filter(ending => ending.is_possible(@server_won()))
}

// A correction can leave an ace with the receiver. That note stays in the record, but isn't
// counted.
pub fn Play.ending(self) -> Ending? {
  ending = try @point.ending
  if ending.is_possible(@server_won()) { ending } else { none }
}

pub fn Play.missed_first_serve(self) -> Bool { @point.had_fault or @ending() == :double_fault }
