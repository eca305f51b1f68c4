// How much each point mattered, and which ones the match turned on.
import ./entry { Entry }
import ./odds { Odds }
import ./rulebook { spell_of }
import ./score { Score }
import ./side { Side }
import ./timeline { Play, Setup, replay }

const most_big_points = 10
const most_turning_points = 5

// A chance is counted in billionths, so that points can be ranked and compared exactly.
pub const certain = 1_000_000_000

pub data Weighed {
  play: Play,
  // The player's chances of the match, and of just this point.
  before: Int,
  after: Int,
  point_chance: Int,
  // How much of the match was at stake, whoever won the point. It's never shown as nothing.
  stake: Int,
  // These two are for ranking: the stake, and how far the point moved the match toward its winner.
  // They're in billionths of the match's largest stake, since in a lopsided one every stake is
  // tiny.
  importance: Int,
  swing: Int,
}

fn billionths(fraction: F64) -> Int {
  (fraction * F64(certain)).round().to_int_clamped(-certain, certain)
}

// Nothing is certain until the match is over.
pub fn chance_at(odds: Odds, score: Score) -> Int {
  chance = billionths(odds.chance(score))
  if score.is_over() { chance } else { chance.clamp(1, certain - 1) }
}

pub fn chance_for(side: Side, players_chance: Int) -> Int {
  if side == :player { players_chance } else { certain - players_chance }
}

pub fn as_percent(chance: Int) -> F64 { F64(chance) * 100.0 / F64(certain) }

// A half is rounded away from 50%, so that the two sides' chances always add up to 100%.
pub fn percent_text(chance: Int) -> Text {
  from_even = (as_percent(chance) - 50.0).round().to_int_clamped(-50, 50)
  match 50 + from_even {
    0 if chance > 0 => "<1%"
    100 if chance < certain => ">99%"
    percent => "{percent}%"
  }
}

pub fn weigh(plays: [Play], odds: Odds) -> List<Weighed> {
  claim result.size == plays.size
  claim every i, point in result { point.play == plays[i] }

  largest = plays.map(play => odds.importance(play.before)).max() else return []
  plays.map(play => Weighed {
    play,
    before: chance_at(odds, play.before),
    after: chance_at(odds, play.after()),
    point_chance: billionths(odds.point_chance(play.before)),
    stake: max(1, billionths(odds.importance(play.before))),
    importance: billionths(odds.importance(play.before) / largest),
    swing: billionths(odds.swing(play.before, play.point.winner) / largest),
  })
}

// Each point is numbered by its position, so no two are the same.
spec fn are_numbered(points: [Weighed]) -> Bool {
  every i, point in points { point.play.index == i }
}

pub proof fn a_match_has_numbered_points(setup: Setup, entries: [Entry], odds: Odds) {
  claim if replay(setup, entries) returns timeline { are_numbered(weigh(timeline.plays, odds)) }
}

// The points with most at stake, biggest first. That's ten of them, or a fifth of a short match.
pub fn biggest(points: [Weighed]) -> List<Weighed> {
  claim result.size == min(10, (points.size + 4) / 5)
  claim every chosen in result { points.has(chosen) }
  claim every point in points {
    result.has(point) or every chosen in result { chosen.importance >= point.importance }
  }

  claim every i in 1..result.size { result[i - 1].importance >= result[i].importance }
  claim if are_numbered(points) { result.all_distinct(point => point.play.index) }

  ranked = points.sorted_by(point => -point.importance)
  ranked[..min(most_big_points, points.size.ceil_div(5))]
}

// The largest swings, in the order that they were played. So that one long deuce game can't fill
// the list, each game offers just one point, as does each spell at one end in a tiebreak.
pub fn turning_points(points: [Weighed]) -> List<Weighed> {
  claim result.size <= 5
  claim every chosen in result { points.has(chosen) and chosen.swing > 0 }
  claim if are_numbered(points) {
    every i in 1..result.size { result[i - 1].play.index < result[i].play.index }
  }

  // No two come from one game, or from one spell at one end, however the points are ordered.
  claim result.all_distinct(chosen => spell_of(chosen.play.before))

  // The point that moved the chance furthest is never missed.
  claim every point in points {
    point.swing <= 0 or any chosen in result { chosen.swing >= point.swing }
  }

  var candidates = List<Weighed>(), start = 0
  for i, point in points {
    invariant 0 <= start <= i and (start == i or i < points.size)
    invariant if are_numbered(points) {
      candidates.all_distinct(it => it.play.index)
        and every chosen in candidates { chosen.play.index < start }
    }

    invariant every j in 0..start {
      points[j].swing <= 0 or any chosen in candidates { chosen.swing >= points[j].swing }
    }

    if points.get(i + 1) is some(next) and is_same_spell(point.play.before, next.play.before) {
      continue
    }

    if points[start..i + 1].max_by(it => it.swing) is some(best) and best.swing > 0 {
      candidates.push(best)
    }

    start = i + 1
  }

  candidates.sort_by(point => -point.swing)
  prove every point in points {
    point.swing <= 0 or (candidates.size > 0 and candidates[0].swing >= point.swing)
  }

  candidates.truncate(most_turning_points)
  candidates.sorted_by(point => point.play.index)
}

fn is_same_spell(a: Score, b: Score) -> Bool {
  a.is_same_game(b) and a.changes_of_ends_in_game() == b.changes_of_ends_in_game()
}
