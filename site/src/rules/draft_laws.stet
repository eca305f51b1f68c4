// What the form for a score does with its points.
import ./draft { Draft }
import ./format { Format }
import ./scoreline { Scoreline }
import ./side { Tally }

// Changing just the games never gives anyone a point.
pub fn new_games_begin_with_no_points(
  opened: Scoreline,
  games: List<Tally>,
  format: Format,
) -> Bool {
  proved require games.size == Draft(opened).games.size and games != Draft(opened).games
  claim result

  var draft = Draft(opened)
  draft.games = games
  draft.scoreline(format).points == Tally {}
}
