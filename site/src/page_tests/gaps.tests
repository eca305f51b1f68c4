import test_tabs
import ./driver { set_score, start_match, tap, texts }

with test_tabs

test "the log shows a gap in its place, and numbers only the points" {
  tab = start_match()
  tap(tab, "p")
  set_score(tab, "0-0, 15-30")
  tap(tab, "o")
  set_score(tab, "6-4 6-7 1-0, 40-15")
  tap(tab, "po")
  tab.click("Points")
  expect texts(tab, ".log h2") == ["Set 3", "Set 1"]
  expect texts(tab, ".game h3")
    == ["Game 3 In play", "Game 2 Mia held for 2–0", "Game 1 Ended unseen"]
  expect texts(tab, ".chips button") == [
    "Point 4: Zoe 15–0",
    "Point 3: Mia Game",
    "Point 1: Mia 15–0",
    "Gap to 0–0, 15–30 Not seen. Mia’s score is first.",
    "Point 2: Zoe 15–40",
    "Gap to 6–4, 6–7, 1–0, 40–15 Not seen. Mia’s score is first.",
  ]
}
