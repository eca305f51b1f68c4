import ./format { Format }
import ./helpers { entries_of, games_all, gap_to, line_of, love_games, points_of, recorded, tally }

const one_set = Setup { format: Format { sets_to_win: 1 } }

fn card_of(letters: Str) -> Scorecard { Scorecard(one_set, entries: entries_of(letters)) }

test "a fault is noted on the point, and a second gives the point to the receiver" {
  var card = card_of("")
  card.fault()
  card.award(:player)
  card.fault()
  card.fault()
  expect not card.is_second_serve
  expect card.entries == recorded([
    Point { winner: :player, had_fault: true },
    Point { winner: :opponent, had_fault: true, ending: :double_fault },
  ])
}

test "a finished match takes no more points or faults" {
  var card = card_of(love_games("pppppp"))
  card.award(:opponent)
  card.fault()
  expect card == card_of(love_games("pppppp"))
}

test "a missed point that leaves its game's end in place is added at once" {
  var card = card_of("pppp oo")
  expect card.correct(:insert(1, :point(Point { winner: :opponent }))) is none
  expect card == card_of("poppp oo")
}

test "a correction that moves the end of a game waits to be accepted" {
  var card = card_of("pppp po")
  preview = card.correct(:change(0, :point(Point { winner: :opponent }))) else panic("no preview")
  expect card == card_of("pppp po")
  expect card.accept(preview)
  expect card == card_of("opppp o")
}

test "a game that ends on the same point, but goes to the other side, is previewed" {
  var card = Scorecard(Setup { format: Format { is_no_ad: true } }, entries: points_of("pppooo p"))
  expect card.correct(:change(6, :point(Point { winner: :opponent }))) is not none
}

test "adding or removing the last point of the last game is previewed" {
  var finished = card_of("pppp"), unfinished = card_of("ppp")
  expect finished.correct(:remove(3)) is not none
  expect unfinished.correct(:insert(3, :point(Point { winner: :player }))) is not none
}

test "a preview is refused once the card has moved on" {
  var card = card_of("pppp")
  preview = card.correct(:remove(0)) else panic("no preview")
  card.award(:opponent)
  expect not card.accept(preview)
  expect card == card_of("pppp o")
}

test "leftover points are kept, and count again if the match is reopened" {
  var card = card_of(love_games("pppp") + "oop")
  short = Setup { format: Format { sets_to_win: 1, set_kind: :short } }
  shorter = card.correct(:set_up(short)) else panic("no preview")
  expect card.accept(shorter)
  expect card.is_decided() and card.leftovers() == points_of("oop")

  longer = card.correct(:set_up(one_set)) else panic("no preview")
  expect card.accept(longer)
  expect card.leftovers().is_empty() and card.timeline().standing.score.points == tally(1, 2)
}

test "discarding the leftovers keeps the point that won the match" {
  var card = card_of(love_games("pppppp") + each("", "p", "oop"))
  card.discard_leftovers()
  expect card == card_of(love_games("pppppp"))
}

fn apply(edit card: Scorecard, correction: Correction) {
  if card.correct(correction) is some(preview) { _ = card.accept(preview) }
}

test "a double fault in a tiebreak goes to whoever is receiving that point" {
  var card = card_of(games_all(6) + "p")
  card.fault()
  card.fault()
  expect card.timeline().standing.score.points == tally(2, 0)
}

test "a standing fault outlasts a correction, even one that changes the server" {
  var card = card_of("ppp")
  card.fault()
  other_server = Setup { ..one_set, first_server: :opponent }
  apply(
    edit card,
    each(:remove(0), :insert(0, :point(Point { winner: :player })), :set_up(other_server)),
  )
  expect card.is_second_serve
}

test "a standing fault goes for good when a correction ends the match" {
  var card = card_of(love_games("ppppp") + "ppp")
  card.fault()
  apply(edit card, :insert(0, :point(Point { winner: :player })))
  expect card == card_of(love_games("pppppp"))
  apply(edit card, :remove(0))
  expect not card.is_decided() and not card.is_second_serve
}

test "a score that's unchanged or doesn't fit records nothing, and leaves a fault standing" {
  var card = card_of("pppp" + "po".repeat(5))
  card.fault()
  before = copy card
  card.set_score(line_of(each("1-0, 40-40", "0-3", "7-3")))
  expect card == before
}

test "a gap clears a standing fault, which Undo brings back and removing it doesn't" {
  var card = card_of("p")
  card.fault()
  card.set_score(line_of(each("2-1", "6-1")))
  expect not card.is_second_serve and card.can_undo()
  is_undo = each(true, false)
  apply(edit card, if is_undo { :take_back(1) } else { :remove(1) })
  expect card.entries == points_of("p") and card.is_second_serve == is_undo
}

test "any correction of a gap is previewed, even within one game" {
  var card = card_of("p [0-0, 15-15]")
  gap = gap_to("0-0, 0-15")
  expect card.correct(each(:change(1, gap), :insert(0, gap), :remove(1), :take_back(1))) is not none
}

test "a new format is previewed just if a gap stops fitting, or ends other sets or the match" {
  (letters, format, is_previewed) = each(
    ("[3-1]", Format { set_kind: :short }, false),
    ("[4-1]", Format { set_kind: :short }, true),
    ("[5-1]", Format { set_kind: :short }, true),
    ("[6-1]", Format {}, true),
    ("[0-0, AD-40]", Format { is_no_ad: true }, true),
  )
  var card = card_of(letters)
  expect (card.correct(:set_up(Setup { format })) is not none) == is_previewed
}

test "a retirement gives the match to the other player, and leaves the score and the points" {
  var card = card_of(each("", "ppo", "p".repeat(23), "o [6-6, tiebreak 3-2]"))
  before = card.timeline()
  side: Side = each(:player, :opponent)
  card.retire(side)
  after = card.timeline()
  expect card.is_decided() and after.standing.decided_for() == side.other()
  expect after.standing.score == before.standing.score
  expect after.standing.sets == before.standing.sets and after.plays == before.plays
  expect after.unseen_stretches() == before.unseen_stretches()
}

test "nothing is recorded after a retirement, and nobody retires from a finished match" {
  var card = card_of(each("p [Zoe retires]", "p".repeat(24)))
  before = copy card
  card.award(:player)
  card.set_score(line_of("6-1"))
  card.retire(:player)
  card.fault()
  expect card == before
}

test "undoing or removing a retirement is previewed, and brings back any fault" {
  var card = card_of(each("", "ppppp"))
  if each(true, false) { card.fault() }
  before = copy card
  card.retire(:opponent)
  expect not card.is_second_serve and card.can_undo()
  at = before.entries.size
  preview = card.correct(each(:take_back(at), :remove(at))) else panic("no preview")
  expect card.accept(preview)
  expect card == before
}

test "a point before a retirement is corrected at once, if no game's end moves" {
  var card = card_of("ppo [Zoe retires]")
  expect card.correct(:remove(2)) is none
  expect card == card_of("pp [Zoe retires]")
}

test "a retirement is left over if the corrected match ends before it, and can count again" {
  var card = card_of("p".repeat(23) + "[Mia retires]")
  apply(edit card, :insert(0, :point(Point { winner: :player })))
  expect card.timeline().standing.decided_for() == :player
    and card.leftovers() == entries_of("[Mia retires]")
  apply(edit card, :remove(0))
  expect card.timeline().standing.decided_for() == :opponent and card.leftovers().is_empty()
}
