import test_tabs
import ./driver { start_match, style, tap, texts }

with test_tabs

test "the chances follow the score and the serve strengths" {
  tab = start_match(format: "One tiebreak to 10")
  tap(tab, "po".repeat(8))
  expect texts(tab, ".chances p") == ["Mia 50%", "Zoe 50%"]

  // From a level score, Mia takes two points with a chance of 0.8 × 0.5, and Zoe with 0.2 × 0.5.
  tab.type("Mia’s serve strength", "80")
  tab.type("Zoe’s serve strength", "50")
  tab.reload()
  expect texts(tab, ".strength b") == ["80%", "50%"]
  expect texts(tab, ".chances p") == ["Mia 80%", "Zoe 20%"]
  expect style(tab, ".bar .side-player").contains("width: 80%")

  // Zoe serves the point after next, so half the time the score comes level again.
  expect texts(tab, ".next-point b") == ["90%", "40%"]
  tap(tab, "oo")
  expect texts(tab, ".chances p") == ["Mia 0%", "Zoe 100%"]
}
