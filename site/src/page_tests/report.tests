import test_tabs { BrowserTab, css }
import ./driver { start_match, tap, texts }

with test_tabs

fn rows(tab: BrowserTab, panel: Str, columns: Size) -> List<Text> {
  texts(tab, "{panel} td").chunks(columns).map(cells => cells.join(" | "))
}

fn click_each(tab: BrowserTab, labels: [Str]) {
  for label in labels { tab.click(label) }
}

test "the figures count what was tapped" {
  tab = start_match()
  (mia, zoe) = ("Point to Mia", "Point to Zoe")

  // Mia serves, falls 15-40 behind, saves one break point and loses the next.
  click_each(tab, [mia, "Ace", "Fault", "Double fault", zoe, "Winner", zoe, "Error"])
  click_each(tab, ["Fault", mia, zoe, "Error"])

  // Zoe holds to 15.
  click_each(tab, [zoe, zoe, "Winner", "Fault", mia, "Winner", zoe, zoe, "Report"])
  expect rows(tab, ".figures-panel", 3) == [
    "Points won | 27% 3/11 | 73% 8/11",
    "Break points won | None played | 50% 1/2",
    "Break points saved | 50% 1/2 | None played",
    "Service games held | 0% 0/1 | 100% 1/1",
    "Points won on serve | 33% 2/6 | 80% 4/5",
    "First serves in | 67% 4/6 | 80% 4/5",
    "Won on first serve | 25% 1/4 | 100% 4/4",
    "Won on second serve | 50% 1/2 | 0% 0/1",
    "Double faults | 1 | 0",
    "Aces | 1 | 0",
    "Winners | 1 | 2",
    "Errors | 2 | 0",
  ]
  expect texts(tab, ".breaks p") == ["Mia had none", "Zoe took 1 of 2"]
  expect texts(tab, ".breaks .side-opponent small") == ["Set 1, game 1"]
  expect tab.attribute(css(".chance:not(.taken)"), "aria-label") == "Missed at 15–40"
  expect tab.attribute(css(".chance.taken"), "aria-label") == "Taken at 30–40"
}

test "a scorer who notes no faults isn't told that every first serve went in" {
  tab = start_match()
  tab.click("Report")
  expect tab.is_visible("The report begins with the first point.")
  tab.click("Score")
  tap(tab, "ppo")
  tab.click("Report")
  expect rows(tab, ".figures-panel", 3).last() == "Points won on serve | 67% 2/3 | None played"
}
