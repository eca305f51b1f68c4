import random
import test_tabs { css }
import ../rules/helpers { names, tally }
import ../rules/side { Side }
import ./driver {
  board, click_each, enter_score, open_settings, saved_file, set_score, start_match, tap, texts,
}

with test_tabs

test "a late arrival sets the score and the server" {
  tab = start_match()
  tab.click("Set the score")
  enter_score(tab, "6-4 2-1, 30-15")
  expect texts(tab, ".pick[aria-pressed=true]") == ["Zoe"]
  click_each(tab, [css(".pick.side-player"), "Save"])
  expect board(tab) == "6 2 30* / 4 1 15"
  tap(tab, "pp")
  if each(false, true) { tab.reload() }
  expect board(tab) == "6 3 0 / 4 1 0*" and texts(tab, ".instructions span") == ["Zoe to serve"]
  open_settings(tab)
  expect texts(tab, ".pick[aria-pressed=true]") == ["Zoe"]
}

test "a server who's chosen before the score is entered stays chosen" {
  tab = start_match()
  click_each(tab, ["Set the score", css(".pick.side-opponent")])
  games = each(0, 1, 2)
  enter_score(tab, "{games}-0")
  tab.click("Save")
  expect board(tab) == "{games} 0 / 0 0*" and tab.is_disabled("Undo") == (games == 0)
}

test "a tiebreak goes on from its stated score" {
  tab = start_match()
  tap(tab, "pppp")
  tab.click("Set the score")
  enter_score(tab, "6-6, tiebreak 3-2")
  expect tab.is_visible("Zoe is serving.") and tab.count(css(".pick")) == 0
  tab.click("Save")
  expect board(tab) == "6 3 / 6 2*" and tab.count(css(".endings")) == 0
  tap(tab, "o")
  expect board(tab) == "6 3 / 6 3*" and texts(tab, ".instructions span") == ["Change ends"]
  click_each(tab, ["Ace", "Points"])
  expect texts(tab, "#point-5") == ["Point 5: Zoe 3–3 Ace"]
}

test "a long tiebreak can be entered" {
  tab = start_match(format: "One tiebreak to 10")
  tab.click("Set the score")
  for counts in ["10-11", "12-13"] { enter_score(tab, "tiebreak {counts}") }
  tab.click("Save")
  expect board(tab) == "12 / 13*"
}

test "a score that doesn't fit is refused, with the reason" {
  (format, score, reason) = each(
    (
      "Best of three sets",
      "0-3",
      "That takes back a finished game. Set 1 had already reached 1–0.",
    ),
    ("Best of three sets", "7-3", "A set can’t reach 7–3 in this format."),
    (
      "Fast4",
      "1-0, AD-40",
      "This format has no advantage, since one point decides a game at deuce.",
    ),
  )
  tab = start_match(format: format)
  tap(tab, "pppp")
  set_score(tab, score)
  expect texts(tab, ".score-form .warning") == [reason]
  tab.click("Cancel")
  expect board(tab) == "1 0 / 0 0*"
}

test "the form opens at the present score, and records nothing unless that's changed" {
  tab = start_match()
  tap(tab, "oooo" + "po".repeat(5) + "p")
  tab.click("Fault")
  saved = tab.stored_file(saved_file(tab))
  tab.click("Set the score")
  expect texts(tab, ".chosen") == ["0", "1", "AD", "40"]
  tab.click("Save")
  expect tab.stored_file(saved_file(tab)) == saved and tab.is_visible("Second serve")
  set_score(tab, "0-1, 15-30")
  expect board(tab) == "0 15 / 1 30*" and not tab.is_visible("Second serve")
}

test "a final score can be set, and undoing it brings back the fault" {
  tab = start_match(format: "Two sets and a match tiebreak")
  tap(tab, "pppp")
  click_each(tab, ["Fault", "Set the score"])
  enter_score(tab, "7-6 4-6")
  click_each(tab, ["Match tiebreak: Mia won", "Save"])
  expect board(tab) == "7 4 1 / 6 6 0" and not tab.is_visible("Set the score")
  tab.click("Report")
  expect texts(tab, ".story h2") == ["Mia beat Zoe 7–6 4–6 1–0"]
  expect texts(tab, ".figures-panel td")[..2] == ["Points won", "100% 4/4"]
  expect tab.count(css(".big-points .deed")) == 1
  click_each(tab, ["Score", "Undo"])
  expect tab.is_visible("Take back the gap?")
  tab.click("Apply correction")
  expect board(tab) == "1 0 / 0 0*" and tab.is_visible("Second serve")
}

test "on a small phone a row stays under the thumb, and Save stays in sight through five sets" {
  set_time_limit(120s)
  tab = start_match(format: "Best of five sets")
  tab.resize(360, 640)
  tab.click("Set the score")
  enter_score(tab, "1-0")
  first = tab.bounding_box("Set 1 games, Zoe: 4")
  enter_score(tab, "6-4")
  expect tab.bounding_box("Set 1 games, Zoe: 4") == first and first.width >= 28.0
  enter_score(tab, "6-4 4-6 6-4 4-6 2-1")
  save = tab.bounding_box("Save")
  expect save.y + save.height <= 640.0 and not tab.overflows_horizontally(css(".score-form"))
}

test "keys score nothing behind the form" {
  tab = start_match()
  tab.click("Set the score")
  for key in ["1", "2", "f", "escape"] { tab.press(key) }
  expect board(tab) == "0 0* / 0 0" and tab.is_disabled("Undo")
}

test "new games begin at 0–0, until a point is changed in the form" {
  (six, five, fifteen) =
    ("Set 1 games, Mia: 6", "Set 1 games, Mia: 5", "Points in this game, Zoe: 15")
  (first, second, shown, expected) = each<(Str, Str?, Str, Str)>(
    (six, none, "6 0 0 0 0 0", "6 0 0* / 0 0 0"),
    (six, fifteen, "6 0 0 0 0 15", "6 0 0* / 0 0 15"),
    (fifteen, six, "6 0 0 0 40 15", "6 0 40* / 0 0 15"),
    (six, five, "5 0 40 0", "5 40 / 0 0*"),
  )
  tab = start_match()
  tap(tab, "p".repeat(23))
  saved = tab.stored_file(saved_file(tab))
  tab.click("Set the score")
  tab.click(first)
  if second is some(label) { tab.click(label) }
  expect texts(tab, ".chosen").join(" ") == shown
  tab.click("Save")
  expect board(tab) == expected
  expect (tab.stored_file(saved_file(tab)) == saved) == (second == five)
}

test "a set's tiebreak isn't carried into the match tiebreak" {
  tab = start_match(format: "Two sets and a match tiebreak")
  set_score(tab, "6-4 6-6, tiebreak 3-6")
  click_each(tab, ["Set the score", "Set 2 games, Zoe: 7", "Save"])
  expect texts(tab, ".scoreboard .points") == ["0", "0"] and tab.is_visible("Tiebreak to 10")
}

test "whatever is tapped, the form shows the points that README.md's rule gives" {
  set_time_limit(120s)
  (opening, games, label, figures) = each(
    ("6-4 2-3, 30-15", 3, "Points in this game", ["0", "15", "30", "40"]),
    ("6-4 6-6, tiebreak 2-1", 6, "Tiebreak points", ["0", "1", "2", "3"]),
  )
  tab = start_match(format: "Two sets and a match tiebreak")
  set_score(tab, opening)
  var rng = random.new(1)
  for _ in 0..20 {
    tab.click("Set the score")
    var points = tally(2, 1), is_changed = false
    for _ in 0..6 {
      if rng.below(3) > 0 {
        more = rng.below(2)
        tab.click("Set 2 games, Zoe: {games + more}")
        if not is_changed {
          points = if more == 0 { tally(2, 1) } else { tally(0, 0) }
        }
      } else {
        (side, count) = (Side.all[rng.below(2)], rng.below(4))
        tab.click("{label}, {names.as_shown(side)}: {figures[count]}")
        if count != points.get(side) { is_changed = true }
        points.set(side, count)
      }

      chosen = texts(tab, ".chosen")
      expect chosen[chosen.size - 2..] == [figures[points.player], figures[points.opponent]]
    }

    tab.click("Cancel")
  }
}
