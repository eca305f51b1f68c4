// The counts that a report compares: break chances, serving figures and how points ended.
import ./point { Ending }
import ./rulebook { ends_game, is_in_play, is_in_tiebreak }
import ./score { Score }
import ./side { Side }
import ./timeline { Play }

pub type Rate { pub readonly count: Int, pub readonly out_of: Int }
  claim 0 <= @count <= @out_of

pub type Figure = rate(Rate) | total(Int)

// Some figures mean nothing unless the scorer was adding notes.
pub type Needs = nothing | faults | endings | shots

pub table Measure     | label: Str            | needs: Needs {
  points_won          | "Points won"          | :nothing
  breaks_taken        | "Break points won"    | :nothing
  breaks_saved        | "Break points saved"  | :nothing
  games_held          | "Service games held"  | :nothing
  serve_points        | "Points won on serve" | :nothing
  first_serves_in     | "First serves in"     | :faults
  first_serve_points  | "Won on first serve"  | :faults
  second_serve_points | "Won on second serve" | :faults
  double_faults       | "Double faults"       | :endings
  aces                | "Aces"                | :shots
  winners             | "Winners"             | :shots
  errors              | "Errors"              | :shots
}

pub fn Rate.percent(self) -> Int? {
  if @out_of == 0 { none } else { (@count * 200 + @out_of) / (@out_of * 2) }
}

fn rate(plays: [Play], counts: pure fn(Play) -> Bool) -> Rate {
  Rate { count: plays.count(counts), out_of: plays.size }
}

pub fn won_by(side: Side, plays: [Play]) -> Rate { rate(plays, play => play.point.winner == side) }

pub fn served_by(side: Side, plays: [Play]) -> List<Play> {
  plays.filter(play => play.server() == side)
}

spec fn is_break_point(score: Score, side: Side) -> Bool {
  score.server() != side and not is_in_tiebreak(score) and ends_game(score, side)
}

// The points on which `side` could have broken serve. A tiebreak has none.
pub fn break_chances(side: Side, plays: [Play]) -> List<Play> {
  claim if every play in plays { is_in_play(play.before) } {
    result == plays.filter(play => is_break_point(play.before, side))
  }

  plays.filter(
    play => play.server() != side
      and not play.before.is_tiebreak()
      and play.before.prize_for(side) != :point
  )
}

fn ended(plays: [Play], ending: Ending, winner: Side) -> Figure {
  :total(plays.count(play => play.ending() == ending and play.point.winner == winner))
}

fn ends_service_game(play: Play) -> Bool {
  play.prize() != :point and not play.before.is_tiebreak()
}

pub fn Measure.figure(self, side: Side, plays: [Play]) -> Figure {
  serves = served_by(side, plays)
  match self {
    :points_won => :rate(won_by(side, plays))
    :breaks_taken => :rate(won_by(side, break_chances(side, plays)))
    :breaks_saved => :rate(won_by(side, break_chances(side.other(), plays)))
    :games_held => :rate(won_by(side, serves.filter(ends_service_game)))
    :serve_points => :rate(won_by(side, serves))
    :first_serves_in => :rate(rate(serves, it => not it.missed_first_serve()))
    :first_serve_points => :rate(won_by(side, serves.filter(it => not it.missed_first_serve())))
    :second_serve_points => :rate(won_by(side, serves.filter(it => it.missed_first_serve())))
    :double_faults => ended(plays, :double_fault, side.other())
    :aces => ended(plays, :ace, side)
    :winners => ended(plays, :winner, side)
    :errors => ended(plays, :error, side.other())
  }
}

pub fn Measure.is_known(self, plays: [Play]) -> Bool {
  match @needs {
    :nothing => true
    :faults => plays.any(play => play.point.had_fault)
    :endings => plays.any(play => play.ending() is not none)
    :shots => plays.any(play => play.ending() is some(:ace | :winner | :error))
  }
}
