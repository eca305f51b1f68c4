// An invented match, which shows a newcomer what a report looks like.
import ./entry { Entry }
import ./point { Point }
import ./scorecard { Scorecard }
import ./side { Names }
import ./tennis_match { Match }
import ./timeline { Setup }

// Each word is a game. A point is "p" if the player won it and "o" if the opponent did. Capitals
// after it note a Fault, an Ace, a Winner, an Error or a Double fault.
const notation = """
  pApFWpWpE pWoEoFpEopFpWoFEoApFEoFWo oFDpFEppEpF pEoEoFWoo ooFoFEpoFE pFWoEoWoFEpWoFE
  pEoEpFEoFEoEpEpEoEoFEpEpFEpFE oFEpFDopFoFEoFE ooEoWpFEpWpEpAoEppFW oFWoEpFEoFEoFW oEpWoWoFEpEo
  pEpoWpFEoEoFpEpFW pEpWpEpE pEopEpFDpE oFEoEpoWpEoW pWopEoEoFWpFDpFEoFEoAoFE
  pWoEpFWopFWoFpoFEoEpFpWpE oWoEoWpFDoFW pWpApFEpW oppFEopoFooE pWoEoWpWpp
  oApoFWpFopFEoFWpFWpFoEoEpWoAoW oFEpFopFEoWoFEoWpEpEopWppEoFWpWpFW oEoFEpEoWoW pWooEoFoFD
  pFEoWpWoEooFE pEpFWoFWoFWpFoWpFpW pFEpWpFEpE ppApEpE pWoFWoFEoWoE pFEppEp poFEpoFpWpW poWpppF
  """

fn read_points() -> List<Point> {
  var points = List<Point>()
  for letter in notation.bytes {
    last = points.size - 1
    match letter {
      'p' => points.push(Point { winner: :player })
      'o' => points.push(Point { winner: :opponent })
      'F' => points[last].had_fault = true
      'A' => points[last].ending = :ace
      'W' => points[last].ending = :winner
      'E' => points[last].ending = :error
      'D' => points[last].ending = :double_fault
      else => {}
    }
  }

  points
}

pub fn sample_match(started: Moment) -> Match {
  Match {
    names: Names("Mia", "Zoe"),
    started,
    card: Scorecard(Setup {}, entries: read_points().map(point => Entry.point(point))),
  }
}
