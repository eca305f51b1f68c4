// How much each point mattered, and which ones the match turned on.
import ./odds { Odds }
import ./rulebook { is_in_play, spell_of }
import ./score { Score }
import ./side { Side }
import ./timeline { Play }

const most_big_points = 10
const most_turning_points = 5

// A chance is counted in billionths, so that points can be ranked and compared exactly.
pub const certain = 1_000_000_000

pub data Weighed {
  play: Play,
  // The player's chances of the match, and of just this point.
  before: Int,
  after: Int,
  point_chance: Int,
  // How much of the match was at stake, whoever won the point. It's never shown as nothing.
  stake: Int,
  // These two are for ranking: the stake, and how far the point moved the match toward its winner.
  // They're in billionths of the match's largest stake, since in a lopsided one every stake is
  // tiny.
  relative_stake: Int,
  relative_swing: Int,
}

fn billionths(fraction: F64) -> Int {
  (fraction * F64(certain)).round().to_int_clamped(-certain, certain)
}

// Nothing is certain until the match is over.
pub fn chance_at(odds: Odds, score: Score) -> Int {
  chance = billionths(odds.chance(score))
  if score.is_won_on_court() { chance } else { chance.clamp(1, certain - 1) }
}

pub fn chance_for(side: Side, players_chance: Int) -> Int {
  if side == :player { players_chance } else { certain - players_chance }
}

pub fn as_percent(chance: Int) -> F64 { F64(chance) * 100.0 / F64(certain) }

// A half is rounded away from 50%, so that the two sides' chances always add up to 100%.
pub fn percent_text(chance: Int) -> Text {
  from_even = (as_percent(chance) - 50.0).round().to_int_clamped(-50, 50)
  match 50 + from_even {
    0 if chance > 0 => "<1%"
    100 if chance < certain => ">99%"
    percent => "{percent}%"
  }
}

pub fn weigh(plays: [Play], odds: Odds) -> List<Weighed> {
  claim result.size == plays.size
  claim every i, point in result { point.play == plays[i] }

  largest = plays.map(play => odds.stake(play.before)).max() else return []
  plays.map(play => Weighed {
    play,
    before: chance_at(odds, play.before),
    after: chance_at(odds, play.after()),
    point_chance: billionths(odds.point_chance(play.before)),
    stake: max(1, billionths(odds.stake(play.before))),
    relative_stake: billionths(odds.stake(play.before) / largest),
    relative_swing: billionths(odds.swing(play.before, play.point.winner) / largest),
  })
}

// These are the terms of the claims on `biggest` and `turning_points`.

// Each point is numbered by its position, so no two are the same.
pub spec fn are_numbered(points: [Weighed]) -> Bool {
  every i, point in points { point.play.index == i }
}

// No point comes after the end of the match, where a score has no game in play.
pub spec fn are_in_play(points: [Weighed]) -> Bool {
  every point in points { is_in_play(point.play.before) }
}

// Of two points that moved the chance equally, the earlier comes first.
spec fn turns_as_much(a: Weighed, b: Weighed) -> Bool {
  a.relative_swing > b.relative_swing
    or (a.relative_swing == b.relative_swing and a.play.index <= b.play.index)
}

// Only a score that's in play has a spell to differ in.
spec fn are_spells_apart(a: Score, b: Score) -> Bool {
  is_in_play(a) and is_in_play(b) and spell_of(a) != spell_of(b)
}

// The list has this point or a better one from its own spell, or else five better ones.
spec fn is_covered(point: Weighed, listed: [Weighed]) -> Bool {
  (any chosen in listed {
    turns_as_much(chosen, point) and not are_spells_apart(chosen.play.before, point.play.before)
  }) or (listed.size == 5 and every chosen in listed { turns_as_much(chosen, point) })
}

// The points with most at stake, biggest first. That's ten of them, or a fifth of a short match.
pub fn biggest(points: [Weighed]) -> List<Weighed> {
  claim result.size == min(10, (points.size + 4) / 5)
  claim every chosen in result { points.has(chosen) }
  claim every point in points {
    result.has(point) or every chosen in result { chosen.relative_stake >= point.relative_stake }
  }

  claim every i in 1..result.size { result[i - 1].relative_stake >= result[i].relative_stake }
  claim if are_numbered(points) { result.all_distinct(point => point.play.index) }

  ranked = points.sorted_by(point => -point.relative_stake)
  ranked[..min(most_big_points, points.size.ceil_div(5))]
}

// The largest swings, in the order that they were played. So that one long deuce game can't fill
// the list, each game offers just one point, as does each spell at one end in a tiebreak.
pub fn turning_points(points: [Weighed]) -> List<Weighed> {
  claim result.size <= 5
  claim every chosen in result { points.has(chosen) and chosen.relative_swing > 0 }
  claim if are_numbered(points) {
    every i in 1..result.size { result[i - 1].play.index < result[i].play.index }
  }

  // No two come from one game, or from one spell at one end, however the points are ordered.
  claim if are_in_play(points) { result.all_distinct(chosen => spell_of(chosen.play.before)) }

  // A point is left out only for a better one from its own spell, or for five better ones. So the
  // one that moved the chance furthest is never missed.
  claim every point in points { point.relative_swing <= 0 or is_covered(point, result) }

  // A gap can set a tiebreak back, so one spell's points needn't be next to each other.
  ranked = points.sorted_by(point => (-point.relative_swing, point.play.index))
  var found = List<Weighed>()
  for i, point in ranked {
    invariant every chosen in found { ranked[..i].has(chosen) and chosen.relative_swing > 0 }
    invariant if are_numbered(points) { found.all_distinct(it => it.play.index) }
    invariant if are_in_play(points) { found.all_distinct(it => spell_of(it.play.before)) }
    invariant every j in 0..i {
      ranked[j].relative_swing <= 0 or is_covered(ranked[j], found)
    }

    if point.relative_swing <= 0 or found.size == most_turning_points { continue }
    if not found.any(it => is_same_spell(it.play.before, point.play.before)) { found.push(point) }
  }

  found.sorted_by(point => point.play.index)
}

fn is_same_spell(a: Score, b: Score) -> Bool {
  claim if is_in_play(a) and is_in_play(b) { result == (spell_of(a) == spell_of(b)) }

  a.is_same_game(b) and a.changes_of_ends_in_game() == b.changes_of_ends_in_game()
}
