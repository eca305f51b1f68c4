// Tests write a run of points as letters: "p" for the player's, and "o" for the opponent's.
import ./entry { Entry, Gap, Retirement }
import ./format { Format }
import ./point { Point }
import ./score { Score }
import ./scoreline { Scoreline }
import ./side { Names, Side, Tally }
import ./timeline { Setup, Timeline, replay }

pub const names = Names("Mia", "Zoe")

pub fn sides(letters: Str) -> List<Side> {
  letters.bytes.filter(c => c != ' ').map(c => if c == 'p' { Side.player } else { Side.opponent })
}

// Turns each letter into a game that's won to love.
pub fn love_games(letters: Str) -> Text { letters.replace("p", "pppp").replace("o", "oooo") }

pub fn games_all(count: Size) -> Text { love_games("po").repeat(count) }

pub fn tally(player: Size, opponent: Size) -> Tally { Tally { player, opponent } }

// The player serves first.
pub fn score_of(letters: Str, format: Format = Format {}) -> Score {
  var score = Score(format, :player)
  for side in sides(letters) { score = score.after(side) }
  score
}

pub fn recorded(points: [Point]) -> List<Entry> { points.map(point => Entry.point(point)) }

pub fn points_of(letters: Str) -> List<Entry> {
  recorded(sides(letters).map(winner => Point { winner }))
}

pub fn gap_to(text: Str) -> Entry { :gap(Gap { reached: line_of(text) }) }

fn bracketed(text: Str) -> Entry {
  side = Side.all.first_where(it => text == "{names.as_shown(it)} retires") else return gap_to(text)
  :retirement(Retirement { side })
}

// A gap or a retirement is written in brackets, as in "ppo [2-1, 30-0] p [Zoe retires]".
pub fn entries_of(letters: Str) -> List<Entry> {
  letters.split('[').list().flat_map(part => match part.cut(']') {
    (inside, some(points)) => [bracketed(inside)] + points_of(points)
    (points, none) => points_of(points)
  })
}

pub fn timeline_of(letters: Str, format: Format = Format {}) -> Timeline {
  replay(Setup { format }, entries_of(letters))
}

fn read_tally(text: Str, figures: [Str] = []) -> Tally {
  counts =
    text.split('-').list().map(it => figures.find(it) else it.to_int() else panic("no count"))
  tally(counts[0], counts[1])
}

// Reads a score such as "6-4 2-1", "6-4 2-1, 30-15" or "6-6, tiebreak 3-2".
pub fn line_of(text: Str) -> Scoreline {
  (games, rest) = text.cut_text(", ")
  sets = games.split(' ').list().map(it => read_tally(it))
  points = rest else return Scoreline(sets)
  if points.strip_prefix("tiebreak ") is some(counts) {
    return Scoreline(sets, points: read_tally(counts), is_tiebreak: true)
  }

  Scoreline(sets, points: read_tally(points, figures: ["0", "15", "30", "40", "AD"]))
}
