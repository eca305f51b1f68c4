// The score in the words that an umpire would use.
import ./direction { unmarked }
import ./score { Prize, Score }
import ./scoreline { Scoreline }
import ./side { Names, Side, Tally }
import ./standing { SetResult }
import ./timeline { Play, Timeline }

const point_figures: List<Text> = ["0", "15", "30", "40"]
const point_words: List<Text> = ["love", "fifteen", "thirty", "forty"]

// What the scoreboard shows for this side's points.
pub fn point_figure(score: Score, side: Side) -> Text {
  points = score.points.get(side)
  if score.is_tiebreak() { return "{points}" }
  point_figures.get(points) else (if score.points.lead(side) > 0 { "AD" } else { "40" })
}

// The same for a stated score, in which a game goes no further than advantage.
pub fn stated_figure(points: Int) -> Text { point_figures.get(points) else "AD" }

pub fn tally_text(tally: Tally, first: Side) -> Text {
  "{tally.get(first)}–{tally.get(first.other())}"
}

// The points in the current game, with the server's first.
pub fn points_text(score: Score) -> Text {
  "{point_figure(score, score.server())}–{point_figure(score, score.server().other())}"
}

// A stated score, with the player's first, such as "6–4, 2–1, 30–15" or "6–6, tiebreak 3–2".
pub fn scoreline_text(line: Scoreline) -> Text {
  var parts = line.sets.map(games => tally_text(games, :player))
  if line.is_tiebreak {
    // A match tiebreak has no games.
    if line.sets.last() == Tally {} { _ = parts.pop() }
    parts.push("tiebreak {tally_text(line.points, :player)}")
  } else if line.points != Tally {} {
    parts.push("{stated_figure(line.points.player)}–{stated_figure(line.points.opponent)}")
  }

  if parts.is_empty() { "0–0" } else { parts.join(", ") }
}

// A result as it's printed, such as "6–4 6–7(5) [10–8]".
pub fn sets_text(sets: [SetResult], first: Side) -> Text {
  sets.map(set => set_text(set, first)).join(" ")
}

fn set_text(set: SetResult, first: Side) -> Text {
  tiebreak = set.tiebreak else return tally_text(set.games, first)
  if set.is_match_tiebreak() { return "[{tally_text(tiebreak, first)}]" }
  "{tally_text(set.games, first)}({tiebreak.get(set.winner().other())})"
}

// What's called after the latest point, gap or retirement.
pub fn call(timeline: Timeline, names: Names) -> Text {
  if timeline.standing.retired is some(side) {
    return "{names.as_shown(side)} retires. Match to {names.as_shown(side.other())}"
  }

  if timeline.latest() is none { return "Ready? Play" }
  score = timeline.standing.score
  if score.winner_on_court() is some(winner) {
    return "Game, set and match, {names.as_shown(winner)}"
  }

  if score.points.total() > 0 { return call_points(score, names) }
  if score.games.total() > 0 {
    games = call_tally(score.games, names)

    // After a gap, nobody saw who won the last game.
    play = timeline.last_play() else return games
    return "Game {names.as_shown(play.point.winner)}. {games}"
  }

  set = timeline.standing.sets.last() else return "Love all"
  "Game and set, {names.as_shown(set.winner())}"
}

fn call_tally(tally: Tally, names: Names) -> Text {
  leader = tally.leader() else return "{tally.player} all"
  "{tally_text(tally, leader)} {names.as_shown(leader)}"
}

fn call_points(score: Score, names: Names) -> Text {
  if score.is_tiebreak() { return call_tally(score.points, names) }

  (served, received) = (score.points.get(score.server()), score.points.get(score.server().other()))
  if min(served, received) >= 3 {
    if score.points.leader() is some(leader) { return "Advantage {names.as_shown(leader)}" }
    return if score.format.is_no_ad { "Deciding point" } else { "Deuce" }
  }

  word = point_words[served]
  first = "{word[..1].upper_ascii()}{word[1..]}"
  if served == received { "{first} all" } else { "{first}–{point_words[received]}" }
}

// The name is kept apart, so that a narrow screen can shorten it and leave the words whole.
pub data Instruction { name: Text? = none, key words: Text }

fn Instruction.text(self) -> Text {
  if @name is some(name) { "{name} {@words}" } else { @words }
}

// What the players have to do before the next point.
pub fn instructions(timeline: Timeline, names: Names) -> List<Instruction> {
  (score, last) = (timeline.standing.score, timeline.last_play())
  var said = List<Instruction>()
  if timeline.standing.is_decided() { return said }

  is_new_game = score.points.total() == 0
  if timeline.standing.is_change_of_ends() { said.push(Instruction { words: "Change ends" }) }
  if is_new_game and score.is_tiebreak() {
    said.push(Instruction { words: "Tiebreak to {score.game_kind().target}" })
  }

  if is_new_game or last?.server() != score.server() {
    said.push(Instruction { name: names.as_shown(score.server()), words: "to serve" })
  }

  if score.is_deciding_point() {
    said.push(Instruction { name: names.as_shown(score.server().other()), words: "picks the side" })
  }

  said
}

// A voice would read the dash in a score as "to" or "minus".
pub fn spoken(timeline: Timeline, names: Names) -> Text {
  instructed = instructions(timeline, names).map(it => it.text())
  unmarked(([call(timeline, names)] + instructed).join(". ")).replace("–", " ")
}

// What the next point would win for this side, if it's anything special.
pub fn prize_label(score: Score, side: Side) -> Str? {
  if score.is_won_on_court() { return none }
  label_prize(score.prize_for(side), score.server() == side)
}

table label_prize(prize: Prize, is_serving: Bool) -> Str? {
  :point       | _     => none
  :game        | true  => "Game point"
  :game        | false => "Break point"
  :set         | _     => "Set point"
  :whole_match | _     => "Match point"
}

pub fn game_name(score: Score) -> Text {
  if score.is_match_tiebreak() { return "Match tiebreak" }
  if score.is_tiebreak() { "Tiebreak" } else { "Game {score.games.total() + 1}" }
}

// Where a point came in the match, with the server's games and points first.
pub fn situation(score: Score, names: Names) -> Text {
  serving = "{names.as_shown(score.server())} serving at"
  if score.is_match_tiebreak() { return "Match tiebreak, {serving} {points_text(score)}" }

  set = "Set {score.sets.total() + 1}"
  if score.is_tiebreak() { return "{set} tiebreak, {serving} {points_text(score)}" }
  "{set}, {serving} {tally_text(score.games, score.server())}, {points_text(score)}"
}
