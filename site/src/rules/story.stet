// The sentences in which a report tells the match.
import ./calls { sets_text, situation, tally_text }
import ./odds { Odds }
import ./point { Ending }
import ./side { Names, Side }
import ./standing { Standing }
import ./timeline { Play, Timeline }
import ./weights { Weighed, certain, chance_at, chance_for, percent_text, turning_points }

pub fn headline(standing: Standing, names: Names) -> Text {
  winner = standing.decided_for()
    else return "{names.as_shown(:player)} v {names.as_shown(:opponent)}, {sets_so_far(standing, :player)} so far"

  score = standing.score
  is_within_a_set = standing.sets.is_empty() or score.games.total() > 0 or score.points.total() > 0
  sets = if is_within_a_set {
    sets_so_far(standing, winner)
  } else {
    sets_text(standing.sets, winner)
  }

  result = "{names.as_shown(winner)} beat {names.as_shown(winner.other())} {sets}"
  if standing.retired is none { result } else { "{result} ret." }
}

// The finished sets, and then the unfinished one.
fn sets_so_far(standing: Standing, first: Side) -> Text {
  score = standing.score
  this_set = if score.is_match_tiebreak() {
    "[{tally_text(score.points, first)}]"
  } else {
    tally_text(score.games, first)
  }

  "{sets_text(standing.sets, first)} {this_set}".trim()
}

pub fn unseen_note(timeline: Timeline) -> Text? {
  if timeline.unseen_stretches().is_empty() { return none }
  "Part of the match wasn’t seen, so only the recorded points are counted."
}

// A winner whose chance was ever below this has made a comeback. That's one in three, or less for
// an underdog, who would otherwise be below it before the first point.
fn comeback_below(opening_chance: Int) -> Int { min(opening_chance, certain / 2) * 2 / 3 }

pub fn comeback(timeline: Timeline, points: [Weighed], odds: Odds, names: Names) -> Text? {
  // This asks the score, since a match that's won by a retirement is no comeback.
  winner = try timeline.standing.score.winner_on_court()
  opening_chance = chance_for(winner, chance_at(odds, timeline.steps[0].before()))
  chances = points.map(it => min(chance_for(winner, it.before), chance_for(winner, it.after)))
  lowest = try chances.min()
  saved = points.count(point => point.play.before.prize_for(winner.other()) == :whole_match)

  var feats = List<Text>()
  if lowest < comeback_below(opening_chance) {
    feats.push("came back from a chance of {percent_text(lowest)}")
  }

  if saved > 0 {
    feats.push("saved {saved.with_noun("match point", "match points")}")
  }

  if feats.is_empty() { none } else { "{names.as_shown(winner)} {feats.join(" and ")}." }
}

// The match in a few lines, to paste into a message.
pub fn summary(timeline: Timeline, points: [Weighed], odds: Odds, names: Names) -> Text {
  var lines: List<Text> = [headline(timeline.standing, names)]
  if unseen_note(timeline) is some(sentence) { lines.push(sentence) }
  if comeback(timeline, points, odds, names) is some(sentence) { lines.push(sentence) }
  for point in turning_points(points) {
    told = "{situation(point.play.before, names)}: {what_happened(point.play, names)}"
    lines.push("• {told} (chance of winning {swing_text(point)})")
  }

  lines.join("\n")
}

// What a point did for the chance of the side that won it.
pub fn swing_text(point: Weighed) -> Text {
  winner = point.play.point.winner
  [point.before, point.after].map(chance => percent_text(chance_for(winner, chance))).join(" → ")
}

pub fn what_happened(play: Play, names: Names) -> Text {
  how = if play.ending() is some(ending) { ending_phrase(ending) } else { "" }
  "{names.as_shown(play.point.winner)} {deed(play)}{how}"
}

table ending_phrase(ending: Ending) -> Str {
  :ace          => " with an ace"
  :winner       => " with a winner"
  :error        => " on an error"
  :double_fault => " on a double fault"
}

fn deed(play: Play) -> Str {
  denied = play.before.prize_for(play.point.winner.other())
  match (play.prize(), denied) {
    (:whole_match, _) => "won the match"
    (_, :whole_match) => "saved a match point"
    (:set, _) => "took the set"
    (_, :set) => "saved a set point"
    (:game, _) => if play.server_won() { "held serve" } else { "broke serve" }
    (_, :game) => if play.server_won() { "saved a break point" } else { "saved a game point" }
    else => lesser_deed(play)
  }
}

// This is for a point on which no game could have ended.
fn lesser_deed(play: Play) -> Str {
  match (play.after().prize_for(play.point.winner), play.server_won()) {
    (:whole_match, _) => "earned a match point"
    (:set, _) => "earned a set point"
    (:game, false) => "earned a break point"
    (_, true) => "won a point on serve"
    _ if play.before.is_tiebreak() => "took a mini-break"
    // Nobody returns a double fault.
    else => if play.ending() == :double_fault { "won a point" } else { "won a point on return" }
  }
}
