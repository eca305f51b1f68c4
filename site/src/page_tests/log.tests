// The log of points, on the Points tab.
import test_tabs { css }
import ../rules/helpers { games_all }
import ./driver { click_each, pick_first_server, rows, start_match, tap, texts }

with test_tabs

test "the log lists each game and point, with the latest game first" {
  tab = start_match()
  tab.click("Points")
  expect tab.is_visible("No points yet. They’ll be listed here as you score them.")
  tab.click("Score")
  tap(tab, "ppopp pppp o")
  tab.click("Points")
  expect texts(tab, ".game h3")
    == ["Game 3 In play", "Game 2 Mia broke for 2–0", "Game 1 Mia held for 1–0"]
  expect texts(tab, ".game b").join(" ") == "0–15 0–15 0–30 0–40 Game 15–0 30–0 30–15 40–15 Game"
}

test "the log keeps the player first through a tiebreak, and says so" {
  tab = start_match(format: "Fast4")
  tap(tab, games_all(3) + "pppop")
  tab.click("Points")
  expect texts(tab, ".game b")[..5] == ["1–0", "2–0", "3–0", "3–1", "4–1"]
  expect tab.has_text(css(".log > p"), "Mia’s is always first.")
}

test "the log still shows the first fault of a double fault that's struck out" {
  tab = start_match()
  click_each(tab, ["Fault", "Double fault"])
  pick_first_server(tab, :opponent)
  click_each(tab, ["Save", "Points"])
  expect texts(tab, "#point-1 del") == ["Double fault"]
  expect texts(tab, "#point-1 small") == ["2nd serve", "Double fault"]
}

test "the log shows a missed first serve just where the report counts one" {
  set_time_limit(120s)
  tab = start_match()
  if each(false, true) { tab.click("Fault") }
  click_each(tab, ["Point to Zoe", each("Winner", "Double fault")])
  pick_first_server(tab, each(:player, :opponent))
  click_each(tab, ["Save", "Fault"])

  // A second point has a fault in any case, so that the figures appear.
  click_each(tab, ["Point to Zoe", "Points"])
  notes = texts(tab, "#point-1 small:not(:has(del))")
  is_shown = notes.has("2nd serve") or notes.has("Double fault")
  tab.click("Report")
  serves_in = rows(tab, ".figures-panel", 3).filter(row => row.starts_with("First serves in"))
  expect serves_in[0].contains(if is_shown { "0/2" } else { "1/2" })
}
