// After a gap that counts, a match goes on as if it had been tapped in up to the stated score.
import ./entry { Entry }
import ./rulebook { is_in_play, is_in_tiebreak, set_ends_at, set_goes_on }
import ./scoreline { Scoreline, sets_won }
import ./side { Side, Tally }
import ./standing { Standing }
import ./timeline { Setup, can_be_played, standing_after }

spec fn set_games(standing: Standing) -> [Tally] { standing.sets.map(set => set.games) }

spec fn games_in(sets: [Tally]) -> Int { sets.sum(games => games.player + games.opponent) }

spec fn games_played(standing: Standing) -> Int {
  games_in(set_games(standing)) + standing.score.games.player + standing.score.games.opponent
}

// The games on the scoreboard account for the sets that each side has, and for who serves.
spec fn adds_up(setup: Setup, standing: Standing) -> Bool {
  (score, sets) = (standing.score, standing.sets)
  score.format == setup.format
    and score.sets == sets_won(set_games(standing))
    and score.sets.player + score.sets.opponent == sets.size
    and set_goes_on(setup.format, sets.size, score.games.player, score.games.opponent)
    and (score.opener == setup.first_server) == (games_played(standing) % 2 == 0)
    and every i, set in sets { set_ends_at(setup.format, i, set.games) }
}

proof fn a_point_keeps_it_adding_up(setup: Setup, standing: Standing, side: Side) {
  require adds_up(setup, standing)
  claim if standing.after(side) returns next { adds_up(setup, next) }
}

pub proof fn a_gap_gives_its_stated_score(before: Standing, line: Scoreline) {
  claim if before.skipped_to(line) returns some(after) {
    after.score.points == line.points
      and (line.sets == set_games(after) + [after.score.games]
        or (line.sets == set_games(after) and after.score.games == Tally {}))
  }
}

proof fn a_gap_keeps_it_adding_up(setup: Setup, standing: Standing, line: Scoreline) {
  require adds_up(setup, standing)
  claim if standing.skipped_to(line) returns some(next) { adds_up(setup, next) }

  a_gap_gives_its_stated_score(standing, line)
  if standing.skipped_to(line) returns some(next) {
    prove line.sets == set_games(standing) + line.sets[standing.sets.size..]
    prove set_games(next) == line.finished_sets(setup.format)
    prove every i, set in next.sets { set_ends_at(setup.format, i, set.games) }
    no_set_is_drawn(line.finished_sets(setup.format))
    prove games_in(line.sets)
      == games_in(set_games(standing)) + games_in(line.sets[standing.sets.size..])
    prove games_in(line.sets)
      == games_in(set_games(next)) + next.score.games.player + next.score.games.opponent
    unseen = games_in(line.sets[standing.sets.size..])
      - standing.score.games.player
      - standing.score.games.opponent
    prove (next.score.opener == standing.score.opener) == (unseen % 2 == 0)
    prove games_played(next) == games_played(standing) + unseen
    parities_add(games_played(standing), unseen)
  }
}

proof fn parities_add(a: Int, b: Int) { claim ((a + b) % 2 == 0) == ((a % 2 == 0) == (b % 2 == 0)) }

proof fn no_set_is_drawn(sets: [Tally]) {
  require every games in sets { games.player != games.opponent }
  claim sets_won(sets).player + sets_won(sets).opponent == sets.size
}

proof fn every_record_adds_up(setup: Setup, entries: [Entry], played: Size) {
  require played <= entries.size and can_be_played(setup, entries)
  claim adds_up(setup, standing_after(setup, entries[..played]))

  if played > 0 {
    every_record_adds_up(setup, entries, played - 1)
    before = standing_after(setup, entries[..played - 1])
    match entries[played - 1] {
      :point(point) => a_point_keeps_it_adding_up(setup, before, point.winner)
      :gap(gap) => a_gap_keeps_it_adding_up(setup, before, gap.reached)
      :retirement(_) => {}
    }
  }
}

// They differ at most in how often this game has been to deuce, and in finished tiebreaks' points.
spec fn stand_alike(first: Standing, second: Standing) -> Bool {
  (a, b) = (first.score, second.score)
  are_past_deuce = not is_in_tiebreak(a)
    and min(min(a.points.player, a.points.opponent), min(b.points.player, b.points.opponent)) >= 3
    and a.points.player - a.points.opponent == b.points.player - b.points.opponent

  (a.format, a.sets, a.games, a.opener) == (b.format, b.sets, b.games, b.opener)
    and set_games(first) == set_games(second)
    and first.retired == second.retired
    and (a.points == b.points or are_past_deuce)
}

proof fn a_scoreline_says_it_all(setup: Setup, before: Standing, tapped: Standing) {
  require adds_up(setup, before) and adds_up(setup, tapped) and tapped.retired is none
  claim if tapped.scoreline() returns line {
    if before.skipped_to(line) returns some(after) { stand_alike(after, tapped) }
  }

  if tapped.scoreline() returns line {
    a_gap_gives_its_stated_score(before, line)
    a_gap_keeps_it_adding_up(setup, before, line)
    prove line.sets == set_games(tapped) + [tapped.score.games]
      or (line.sets == set_games(tapped) and tapped.score.games == Tally {})
    prove line.finished_sets(setup.format) == set_games(tapped)
  }
}

// `recorded` is whatever comes before the gap, and `tapped` is any other way to reach its score.
pub proof fn a_gap_is_like_tapping(setup: Setup, recorded: [Entry], tapped: [Entry]) {
  require can_be_played(setup, recorded) and can_be_played(setup, tapped)
  require standing_after(setup, tapped).retired is none

  spec before = standing_after(setup, recorded)
  spec expected = standing_after(setup, tapped)
  claim if expected.scoreline() returns line {
    if before.skipped_to(line) returns some(after) { stand_alike(after, expected) }
  }

  every_record_adds_up(setup, recorded, recorded.size)
  every_record_adds_up(setup, tapped, tapped.size)
  a_scoreline_says_it_all(setup, before, expected)
}

pub proof fn what_is_alike_goes_on_alike(first: Standing, second: Standing, winner: Side) {
  require stand_alike(first, second) and is_in_play(first.score)
  claim first.score.server() == second.score.server()
  claim first.is_change_of_ends() == second.is_change_of_ends()
  claim if first.after(winner) returns a {
    if second.after(winner) returns b { stand_alike(a, b) }
  }
}

pub proof fn the_score_alone_says_when_to_change_ends(standing: Standing, side: Side) {
  require is_in_play(standing.score) and standing.retired is none
  claim if standing.after(side) returns next {
    next.is_change_of_ends() == standing.score.changes_ends_after(side)
  }
}
