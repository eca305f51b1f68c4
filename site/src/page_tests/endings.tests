// Noting how a point ended: an ace, a winner, an error or a double fault.
import test_tabs { css }
import ./driver { board, open_point, start_match, tap, texts }

with test_tabs

test "the last point can be noted, but only with an ending that fits" {
  tab = start_match()
  tap(tab, "pppp")
  expect texts(tab, ".endings button") == ["Ace", "Winner", "Zoe’s error"]
  tab.click("Ace")
  expect texts(tab, ".endings [aria-pressed=true]") == ["Ace"]
  tab.click("Ace")
  expect texts(tab, ".endings [aria-pressed=true]").is_empty()
  tap(tab, "p")
  expect texts(tab, ".endings button") == ["Winner", "Zoe’s error", "Double fault"]
}

test "an error is named for whoever lost the point, beside the court and in the editor" {
  tab = start_match()
  tap(tab, "o")
  tab.click("Mia’s error")
  open_point(tab, 1)
  expect texts(tab, ".endings [aria-pressed=true]") == ["Mia’s error"]
  tab.click(css(".pick.side-player"))
  expect texts(tab, ".endings [aria-pressed=true]") == ["Zoe’s error"]
}

test "noting how the last point ended leaves the next point's fault standing" {
  tab = start_match()
  tap(tab, "p")
  tab.click("Fault")
  tab.click("Winner")
  expect board(tab) == "0 15* / 0 0" and tab.is_visible("Second serve")
}

test "an ace that a correction hands to the receiver is struck out" {
  tab = start_match()
  tap(tab, "pppp")
  tab.click("Ace")
  open_point(tab, 1)
  tab.click("Add a point before it for Mia")
  tab.click("Apply correction")
  expect texts(tab, "#point-5 del") == ["Ace"]
  open_point(tab, 5)
  expect tab.is_visible("“Ace” doesn’t fit who was serving, so saving drops it.")
  tab.click("Save")
  expect texts(tab, "#point-5") == ["Point 5: Mia 0–15"]
}
