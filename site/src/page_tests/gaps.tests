import test_tabs { BrowserTab, css }
import ./driver { board, set_score, start_match, tap, texts }

with test_tabs

test "the log shows a gap in its place, and numbers only the points" {
  tab = start_match()
  tap(tab, "p")
  set_score(tab, "0-0, 15-30")
  tap(tab, "o")
  set_score(tab, "6-4 6-7 1-0, 40-15")
  tap(tab, "po")
  tab.click("Points")
  expect texts(tab, ".log h2") == ["Set 3", "Set 1"]
  expect texts(tab, ".game h3")
    == ["Game 3 In play", "Game 2 Mia held for 2–0", "Game 1 Ended unseen"]
  expect texts(tab, ".chips button") == [
    "Point 4: Zoe 15–0",
    "Point 3: Mia Game",
    "Point 1: Mia 15–0",
    "Gap to 0–0, 15–30 Not seen. Mia’s score is first.",
    "Point 2: Zoe 15–40",
    "Gap to 6–4, 6–7, 1–0, 40–15 Not seen. Mia’s score is first.",
  ]
}

test "a gap that stops fitting is struck out, and counts again once it fits" {
  tab = start_match()
  tap(tab, "ooo")
  set_score(tab, "2-0, 0-0")
  tap(tab, "pppp")
  for target in ["Points", css("#point-1"), "Add a point before it for Zoe"] { tab.click(target) }
  expect tab.is_visible("The gap to 2–0 won’t fit, and will be struck out.")
  expect tab.count(css(".mark .gap")) == 2 and tab.count(css(".mark:last-child .struck-out")) == 1
  tab.click("Apply correction")
  tab.reload()
  expect texts(tab, ".gap-chip del") == ["Gap to 2–0"]
  tab.click("Score")
  expect board(tab) == "1 0* / 1 0"

  for target in ["Points", css("#point-1"), "Remove this point"] { tab.click(target) }
  expect tab.is_visible("The gap to 2–0 will be restored, and count again.")
  tab.click("Apply correction")
  expect texts(tab, ".gap-chip strong") == ["Gap to 2–0"]
  tab.click("Score")
  expect board(tab) == "3 0 / 0 0*"
}

fn choose_format(tab: BrowserTab, format: Str) {
  for label in ["More", "Change names or format"] { tab.click(label) }
  tab.type("Format", format)
  tab.click("Save")
}

fn match_with_leftover_gap() -> BrowserTab {
  tab = start_match()
  tap(tab, "p".repeat(24))
  set_score(tab, "6-0 2-1")
  tap(tab, "pp")
  choose_format(tab, "One set")
  expect tab.is_visible("2 points and 1 gap are left over, and kept for review.")
  tab.click("Apply correction")
  tab
}

test "a gap is left over by a shorter format, and counts again in the longer" {
  tab = match_with_leftover_gap()
  expect tab.is_disabled("Undo")
  tab.click("Report")
  expect texts(tab, ".story header > *") == ["Mia beat Zoe 6–0"]
  expect tab.is_visible("2 points and 1 gap are left over after the match.")
  tab.click("Review")
  expect texts(tab, ".leftovers :is(strong, b)") == ["Gap to 6–0, 2–1", "#25", "#26"]
  choose_format(tab, "Best of three sets")
  for label in ["Apply correction", "Score"] { tab.click(label) }
  expect board(tab) == "6 2 30 / 0 1 0*"
}

test "discarding leftovers asks about their gaps too" {
  tab = match_with_leftover_gap()
  for label in ["Review", "Discard leftovers"] { tab.click(label) }
  expect tab.is_visible("Discard 2 leftover points and 1 leftover gap?")
  tab.click("Discard")
  expect tab.count(css(".chips button")) == 24
}
