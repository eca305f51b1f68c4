// What a correction does to the record, and whether it moves the end of any game.
import ./point { Point }
import ./score { Prize, Score }
import ./side { Side }
import ./timeline { Setup, score_after }

// `take_back` is Undo. It removes the last point, and leaves any fault before it still standing.
pub type Correction =
  | change(Size, Point)
  | insert(Size, Point)
  | remove(Size)
  | take_back(Size)
  | set_up(Setup)

// The part that a recorded point plays in the match.
pub type Role = within_game | wins(Prize, Side) | left_over

pub fn Correction.fits(self, points: [Point]) -> Bool {
  match self {
    :change(at, _) | :remove(at) => at < points.size
    :insert(at, _) => at <= points.size
    :take_back(at) => at == points.size - 1
    :set_up(_) => true
  }
}

// Where the point that was at `index` ends up. That's none for the one that's removed.
pub fn Correction.new_index(self, index: Int) -> Int? {
  match self {
    :insert(at, _) if index >= at => index + 1
    :remove(at) | :take_back(at) if index == at => none
    :remove(at) | :take_back(at) if index > at => index - 1
    else => index
  }
}

pub spec fn corrected(points: [Point], correction: Correction) -> [Point] {
  match correction {
    :change(at, point) => points[..at] + [point] + points[at + 1..]
    :insert(at, point) => points[..at] + [point] + points[at..]
    :remove(at) | :take_back(at) => points[..at] + points[at + 1..]
    :set_up(_) => points
  }
}

pub proof fn new_index_follows_its_point(points: [Point], correction: Correction, index: Size) {
  require correction.fits(points) and index < points.size

  spec after = corrected(points, correction)
  claim match correction.new_index(index) {
    some(found) => after[found] == points[index]
      or (correction is :change(at, _) and at == index and found == at)
    none => after == points[..index] + points[index + 1..]
  }
}

pub fn Correction.apply(self, edit points: List<Point>) {
  require @fits(points)
  claim points == corrected(old points, self)

  match self {
    :change(at, point) => points[at] = point
    :insert(at, point) => points.insert(at, point)
    :remove(at) | :take_back(at) => _ = points.remove(at)
    :set_up(_) => {}
  }
}

fn role_of(score: Score, winner: Side) -> Role {
  if score.is_over() { return :left_over }
  prize = score.prize_for(winner)
  if prize == :point { :within_game } else { :wins(prize, winner) }
}

// A point counts as the end of a game, a set or the match just when the scoreboard shows one.
pub proof fn a_game_ends_where_the_scoreboard_says(score: Score, winner: Side) {
  spec next = score.after(winner)
  spec role = role_of(score, winner)
  claim (role == :left_over) == score.is_over()
  claim if role is :wins(prize, side) {
    side == winner
      and (prize == :game) == (next.sets == score.sets)
      and (prize == :whole_match) == next.is_over()
  }

  claim (role is :wins(_, _)) == (next.games != score.games or next.sets != score.sets)
}

pub spec fn role_at(setup: Setup, points: [Point], index: Int) -> Role {
  role_of(score_after(setup, points[..index]), points[index].winner)
}

pub fn roles(setup: Setup, points: [Point]) -> List<Role> {
  claim result.size == points.size
  claim every i, role in result { role == role_at(setup, points, i) }

  var score = Score(setup.format, setup.first_server)
  var found = List<Role>()
  for done, point in points {
    invariant score == score_after(setup, points[..done])

    found.push(role_of(score, point.winner))
    score = score.after(point.winner)
  }

  found
}

// `before` and `after` are the roles of all the points, without and with this correction.
pub fn Correction.moves_a_boundary(self, before: [Role], after: [Role]) -> Bool {
  if self is :insert(at, _) and after[at] is :wins(_, _) { return true }
  for index, role in before {
    is_moved = match @new_index(index) {
      some(new_index) => after[new_index] != role
      none => role is :wins(_, _)
    }

    if is_moved { return true }
  }

  false
}
