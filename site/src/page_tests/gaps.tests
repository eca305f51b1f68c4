import test_tabs { BrowserTab, css }
import ./driver {
  board, choose_format, click_each, enter_score, open_gap, open_point, set_score, start_match, tap,
  texts,
}

with test_tabs

test "the log shows a gap in its place, and numbers only the points" {
  tab = start_match()
  tap(tab, "p")
  set_score(tab, "0-0, 15-30")
  tap(tab, "o")
  set_score(tab, "6-4 6-7 1-0, 40-15")
  tap(tab, "po")
  tab.click("Points")
  expect texts(tab, ".log h2") == ["Set 3", "Set 1"]
  expect texts(tab, ".game h3")
    == ["Game 3 In play", "Game 2 Mia held for 2–0", "Game 1 Ended unseen"]
  expect texts(tab, ".chips button") == [
    "Point 4: Zoe 15–0",
    "Point 3: Mia Game",
    "Point 1: Mia 15–0",
    "Gap to 0–0, 15–30 Not seen. Mia’s score is first.",
    "Point 2: Zoe 15–40",
    "Gap to 6–4, 6–7, 1–0, 40–15 Not seen. Mia’s score is first.",
  ]
}

test "a gap that stops fitting is struck out, and counts again once it fits" {
  tab = start_match()
  tap(tab, "ooo")
  set_score(tab, "2-0, 0-0")
  tap(tab, "pppp")
  open_point(tab, 1)
  tab.click("Add a point before it for Zoe")
  expect tab.is_visible("The gap to 2–0 won’t fit, and will be struck out.")
  expect tab.count(css(".mark .gap")) == 2 and tab.count(css(".mark:last-child .struck-out")) == 1
  tab.click("Apply correction")
  tab.reload()
  expect texts(tab, ".gap-chip del") == ["Gap to 2–0"]
  tab.click("Score")
  expect board(tab) == "1 0* / 1 0"

  open_point(tab, 1)
  tab.click("Remove this point")
  expect tab.is_visible("The gap to 2–0 will be restored, and count again.")
  tab.click("Apply correction")
  expect texts(tab, ".gap-chip strong") == ["Gap to 2–0"]
  tab.click("Score")
  expect board(tab) == "3 0 / 0 0*"
}

fn match_with_leftover_gap() -> BrowserTab {
  tab = start_match()
  tap(tab, "p".repeat(24))
  set_score(tab, "6-0 2-1")
  tap(tab, "pp")
  choose_format(tab, "One set")
  expect tab.is_visible("2 points and 1 gap are left over, and kept for review.")
  tab.click("Apply correction")
  tab
}

test "a gap is left over by a shorter format, and counts again in the longer" {
  tab = match_with_leftover_gap()
  expect tab.is_disabled("Undo")
  tab.click("Report")
  expect texts(tab, ".story header > *") == ["Mia beat Zoe 6–0"]
  expect tab.is_visible("2 points and 1 gap are left over after the match.")
  tab.click("Review")
  expect texts(tab, ".leftovers :is(strong, b)") == ["Gap to 6–0, 2–1", "#25", "#26"]
  choose_format(tab, "Best of three sets")
  click_each(tab, ["Apply correction", "Score"])
  expect board(tab) == "6 2 30 / 0 1 0*"
}

test "discarding leftovers asks about their gaps too" {
  tab = match_with_leftover_gap()
  click_each(tab, ["Review", "Discard leftovers"])
  expect tab.is_visible("Discard 2 leftover points and 1 leftover gap?")
  tab.click("Discard")
  expect tab.count(css(".chips button")) == 24
}

test "a point before a gap is corrected at once, but removing the gap is previewed" {
  tab = start_match()
  tap(tab, "ppo")
  set_score(tab, "2-1, 0-0")
  tap(tab, "oooo")
  expect board(tab) == "2 0* / 2 0"
  open_point(tab, 1)
  click_each(tab, [css(".pick.side-opponent"), "Save"])
  expect texts(tab, "#point-1") == ["Point 1: Zoe 0–15"]
  click_each(tab, [css(".gap-chip"), "Remove this gap"])
  expect board(tab, within: ".now") == "2 0* / 2 0"
  applies = each(true, false)
  click_each(tab, [if applies { "Apply correction" } else { "Keep as it is" }, "Score"])
  expect board(tab) == if applies { "0 0 / 1 30*" } else { "2 0* / 2 0" }
}

test "a gap can be added before an earlier point, unless it changes nothing" {
  tab = start_match(format: "One tiebreak to 10")
  tap(tab, "ppppp")
  tab.click("Fault")
  open_point(tab, 4)
  click_each(tab, ["Add a gap before it", "Save"])
  expect texts(tab, ".game :is(b, strong)") == ["1–0", "2–0", "3–0", "4–0", "5–0"]
  click_each(tab, [css("#point-4"), "Add a gap before it"])
  enter_score(tab, "tiebreak 3-4")
  click_each(tab, ["Save", "Apply correction"])
  expect texts(tab, ".game :is(b, strong)")[2..] == ["3–0", "Gap to tiebreak 3–4", "4–4", "5–4"]
  expect texts(tab, "#point-4 b") == ["4–4"]
  tab.click("Score")
  expect board(tab) == "5 / 4*"
  for label in ["Double fault", "Report"] {
    tab.click(css(".minor button, [role=tab]", text: label))
  }

  expect texts(tab, ".measure")[8..] == ["Double faults"]
}

test "a gap can be changed to a score that fits its place, and keeps its fault" {
  tab = start_match()
  tap(tab, "pppp")
  tab.click("Fault")
  set_score(tab, "4-3")
  open_gap(tab)
  click_each(tab, ["Save", css(".gap-chip")])
  expect texts(tab, ".chosen") == ["4", "3", "0", "0"]
  enter_score(tab, "0-2")
  tab.click("Save")
  expect tab.has_text(css(".score-form .warning"), "That takes back a finished game.")
  enter_score(tab, "1-2")
  click_each(tab, ["Save", "Apply correction", "Score"])
  expect board(tab) == "1 0 / 2 0*"
  click_each(tab, ["Undo", "Apply correction"])
  expect board(tab) == "1 0 / 0 0*" and tab.is_visible("Second serve")
}

test "a gap that a new format strikes out can be changed until it fits" {
  tab = start_match()
  set_score(tab, "6-2 1-0")
  choose_format(tab, "Fast4")
  tab.click("Apply correction")
  open_gap(tab)
  expect texts(tab, ".chosen") == ["6", "2", "1", "0", "0", "0"]
  expect tab.is_visible("A set can’t reach 6–2 in this format.")
  enter_score(tab, "4-2")
  tab.click("Save")
  expect tab.is_visible("The gap to 6–2, 1–0 becomes a gap to 4–2, 1–0, and counts again.")
  click_each(tab, ["Apply correction", "Score"])
  expect board(tab) == "4 1 0 / 2 0 0*"
}

test "a leftover gap can be removed by itself" {
  tab = match_with_leftover_gap()
  click_each(tab, ["Review", css(".gap-chip"), "Remove this gap", "Apply correction"])
  expect texts(tab, ".leftovers :is(strong, b)") == ["#25", "#26"]
}

test "nothing that's pressed at random breaks a match with gaps" {
  set_time_limit(5m)
  tab = start_match(format: "Short sets")
  set_score(tab, "5-4 1-3, 30-40")
  tap(tab, "op")
  if each(true, false) { tab.click("Set the score") } else { open_gap(tab) }
  expect tab.run_random_steps(40) succeeds
}

test "a gap that's added with new games leaves its game's points behind" {
  tab = start_match()
  tap(tab, "ppppp")
  open_point(tab, 4)
  click_each(tab, [
    "Add a gap before it",
    "Set 1 games, Mia: 1",
    "Save",
    "Apply correction",
    "Score",
  ])
  expect board(tab) == "1 30 / 0 0*"
}

test "a gap whose games are changed keeps its points" {
  tab = start_match()
  set_score(tab, "2-1, 30-15")
  open_gap(tab)
  click_each(tab, ["Set 1 games, Mia: 3", "Save", "Apply correction", "Score"])
  expect board(tab) == "3 30* / 1 15"
}

test "a gap that's changed to skip nothing stays a gap" {
  tab = start_match()
  tap(tab, "pp")
  set_score(tab, "0-0, 40-0")
  tap(tab, "o")
  open_gap(tab)
  enter_score(tab, "0-0, 30-0")
  click_each(tab, ["Save", "Apply correction"])
  expect texts(tab, ".gap-chip strong") == ["Gap to 0–0, 30–0"]
  tab.click("Score")
  expect texts(tab, ".call") == ["Thirty–fifteen"]
  tab.click("Report")
  expect tab.is_visible("Part of the match wasn’t seen, so only the recorded points are counted.")
}

test "a new format can read a gap's 1-0 as a match tiebreak that was won" {
  tab = start_match()
  set_score(tab, "6-4 4-6 1-0")
  choose_format(tab, "Two sets and a match tiebreak")
  expect texts(tab, ".consequences li")
    == ["Mia wins the match.", "The sets end in different places."]
  tab.click("Apply correction")
  expect texts(tab, ".call") == ["Game, set and match, Mia"]
  tab.click("Report")
  expect texts(tab, ".panel h2") == ["Mia beat Zoe 6–4 4–6 1–0"]
}
