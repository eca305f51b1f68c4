import random
import ./entry { Gap }
import ./format { Format }
import ./helpers { entries_of, gap_to, love_games, names, recorded }
import ./point { Point }
import ./timeline { Setup, replay }

fn preview_of(letters: Str, correction: Correction) -> Preview {
  setup = Setup { format: Format { sets_to_win: 1, set_kind: :short, is_no_ad: true } }
  var card = Scorecard(setup, entries: entries_of(letters))
  card.correct(correction) else panic("no preview")
}

test "a point that changes hands can move every later game" {
  preview = preview_of("oooo pppp pppp p", :change(5, :point(Point { winner: :opponent })))
  expect describe(preview, names) == "Give point 6 to Zoe?"
  expect affected_entries(preview).size == 9
  expect consequences(preview, names) == [
    "2 games no longer end where they did.",
    "2 games end on new points.",
    "2 points get a different server.",
  ]
}

test "a deciding point gives its game to the other player" {
  preview = preview_of("pppooo p", :change(6, :point(Point { winner: :opponent })))
  expect consequences(preview, names) == ["1 game goes to the other player."]
}

test "a missed point can end the match early" {
  preview = preview_of(love_games("ppp") + "ppp oo", :insert(12, :point(Point { winner: :player })))
  expect consequences(preview, names) == [
    "Mia wins the match.",
    "1 game ends on a new point.",
    "2 points are left over, and kept for review.",
  ]
}

test "removing a point can reopen the match" {
  expect consequences(preview_of(love_games("pppp") + "oo", :remove(12)), names) == [
    "The match is no longer finished.",
    "1 game no longer ends where it did.",
    "2 leftover points count again.",
  ]
}

test "a new format can move the end of a set and of no game" {
  preview = preview_of(love_games("pppp"), :set_up(Setup {}))
  expect consequences(preview, names)
    == ["The match is no longer finished.", "The sets end in different places."]
}

test "the picture stops once the games are back in step" {
  preview = preview_of("oooo pppp poooo pppp oo", :remove(4))
  expect affected_entries(preview).size == 9
}

test "every preview has something to show and to say" (setup: Setup, other: Setup, seed: u32) {
  var rng = random.new(seed)
  points = List.filled_by(1 + rng.below(150), _ => Point { winner: Side.all[rng.below(2)] })
  (at, point) = (rng.below(points.size), Point { winner: Side.all[rng.below(2)] })
  last = points.size - 1
  for correction in [
    Correction.set_up(other),
    :change(at, :point(point)),
    :insert(at, :point(point)),
    :remove(at),
    :take_back(last),
  ] {
    var card = Scorecard(setup, entries: recorded(points))
    preview = card.correct(correction) else continue
    expect not affected_entries(preview).is_empty() and not consequences(preview, names).is_empty()

    // The question names each part of the setup that the answer decides.
    (question, after) = (describe(preview, names), preview.after.setup)
    expect question.contains("format") == (after.format != setup.format)
    expect question.contains("first server") == (after.first_server != setup.first_server)
  }
}

test "a preview says what becomes of a gap, and doesn't count it among the points" {
  (correction, question, sentence) = each(
    (Correction.remove(0), "Remove the gap?", "The gap to 1–0, 0–40 is removed."),
    (:change(0, gap_to("2-0")), "Change the gap?", "The gap to 1–0, 0–40 becomes a gap to 2–0."),
    (:insert(1, gap_to("2-0")), "Add a gap before point 1?", "A gap to 2–0 is added."),
    (:remove(1), "Remove point 1?", "1 game no longer ends where it did."),
  )
  preview = preview_of("[1-0, 0-40] o", correction)
  expect describe(preview, names) == question and consequences(preview, names)[0] == sentence
}

// The gaps that count, and those that are struck out.
fn gap_counts(card: Scorecard) -> (Int, Int) {
  gaps = card.timeline().steps.filter(step => step is :skip(_))
  (gaps.count(step => step.counts()), gaps.count(step => not step.counts()))
}

test "no gap is struck out, restored or left over without a preview that says so" (
  setup: Setup,
  other: Setup,
  seed: u32,
) {
  var rng = random.new(seed), entries = List<Entry>(), played = 0
  all = recorded(List.filled_by(1 + rng.below(150), _ => Point { winner: Side.all[rng.below(2)] }))
  while played < all.size {
    // Some points are tapped for the wrong side, so that some gaps don't fit.
    entries.push(all[if rng.below(4) == 0 { 0 } else { played }])
    played += 1
    if rng.below(5) > 0 { continue }
    played = min(all.size, played + rng.below(12))
    entries.push(:gap(Gap { reached: replay(setup, all[..played]).standing.scoreline() }))
  }

  at = rng.below(entries.size)
  for correction in [
    Correction.set_up(other),
    :insert(at, all[0]),
    :remove(at),
    :take_back(entries.size - 1),
  ] {
    var card = Scorecard(setup, entries: entries)
    (counting, struck_out) = gap_counts(card)
    preview = card.correct(correction) else {
      expect gap_counts(card) == (counting, struck_out)
      continue
    }

    (said, after) = (consequences(preview, names).join(" "), gap_counts(preview.after))
    expect not said.is_empty() and not affected_entries(preview).is_empty()
    if after != (counting, struck_out) { expect said.contains("gap") }
    if after.0 > counting { expect said.contains("restored") }
    if after.1 > struck_out { expect said.contains("struck out") }
  }
}

test "a preview says that a retirement is taken back" {
  (correction, question) = each(
    (Correction.take_back(4), "Take back the retirement?"),
    (:remove(4), "Remove the retirement?"),
  )
  preview = preview_of("pppp [Zoe retires]", correction)
  expect describe(preview, names) == question and affected_entries(preview).size == 1
  expect consequences(preview, names)
    == ["Zoe’s retirement is taken back.", "The match is no longer finished."]
}

test "a preview says when a retirement stops counting or counts again, and who then wins" {
  point = Entry.point(Point { winner: :player })
  ending = preview_of("[3-0, 40-0] o [3-1] [Mia retires]", :insert(1, point))
  expect consequences(ending, names) == [
    "Mia’s retirement won’t count, since the match ends before it.",
    "Mia wins the match.",
    "1 game ends on a new point.",
    "1 point, 1 gap and 1 retirement are left over, and kept for review.",
  ]
  expect consequences(preview_of("[3-0, 40-0] p [Mia retires]", :remove(1)), names) == [
    "Mia’s retirement counts again.",
    "Zoe wins the match.",
    "1 game no longer ends where it did.",
  ]
}
