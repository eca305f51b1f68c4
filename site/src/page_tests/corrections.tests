import test_tabs { BrowserTab, css, open_tab }
import ../rules/helpers { games_all, love_games }
import ./driver { board, choose_format, open_point, start_match, tap, texts }

with test_tabs

// Mia leads a tiebreak 9-2, and then a missed point of hers turns out to have won it 10-0.
fn match_with_leftovers() -> BrowserTab {
  tab = start_match(format: "One tiebreak to 10")
  tap(tab, "ppppppppp oo")
  open_point(tab, 1)
  tab.click("Add a point before it for Mia")
  expect tab.is_visible("2 points are left over, and kept for review.")
  tab.click("Apply correction")
  tab
}

test "the log lists each game and point, with the latest game first" {
  tab = start_match()
  tab.click("Points")
  expect tab.is_visible("No points yet. They’ll be listed here as you score them.")
  tab.click("Score")
  tap(tab, "ppopp pppp o")
  tab.click("Points")
  expect texts(tab, ".game h3")
    == ["Game 3 In play", "Game 2 Mia broke for 2–0", "Game 1 Mia held for 1–0"]
  expect texts(tab, ".game b").join(" ") == "0–15 0–15 0–30 0–40 Game 15–0 30–0 30–15 40–15 Game"
}

test "the log keeps the player first through a tiebreak, and says so" {
  tab = start_match(format: "Fast4")
  tap(tab, games_all(3) + "pppop")
  tab.click("Points")
  expect texts(tab, ".game b")[..5] == ["1–0", "2–0", "3–0", "3–1", "4–1"]
  expect tab.has_text(css(".log > p"), "Mia’s is always first.")
}

test "a correction within a game applies at once" {
  tab = start_match()
  tap(tab, "ppopp o")
  open_point(tab, 3)
  expect texts(tab, ".situation") == ["Set 1, Mia serving at 0–0, 30–0"]
  tab.click("Remove this point")
  expect texts(tab, ".game b") == ["15–0", "15–0", "30–0", "40–0", "Game"]
}

test "a missed point goes in before the one that was opened" {
  tab = start_match()
  tap(tab, "pp")
  open_point(tab, 2)
  tab.click("Add a point before it for Zoe")
  expect texts(tab, ".game .winner") == ["Mia", "Zoe", "Mia"]
}

test "a correction that moves a game's end changes nothing until it's applied" {
  tab = start_match()
  tap(tab, love_games("pp"))
  open_point(tab, 2)
  tab.click(css(".pick.side-opponent"))
  tab.click("Save")
  expect board(tab, within: ".after") == "1 40 / 0 0*"
  applies = each(true, false)
  tab.click(if applies { "Apply correction" } else { "Keep as it is" })
  tab.click("Score")
  expect board(tab) == if applies { "1 40 / 0 0*" } else { "2 0* / 0 0" }
}

test "an edit that's canceled is forgotten" {
  tab = start_match()
  tap(tab, "p")
  open_point(tab, 1)
  tab.click(css(".pick.side-opponent"))
  tab.click("Cancel")
  open_point(tab, 1)
  tab.click("The first serve was a fault")
  tab.click("Save")
  expect texts(tab, "#point-1") == ["Point 1: Mia 15–0 2nd serve"]
}

test "an ace that a correction hands to the receiver is struck out" {
  tab = start_match()
  tap(tab, "pppp")
  tab.click("Ace")
  open_point(tab, 1)
  tab.click("Add a point before it for Mia")
  tab.click("Apply correction")
  expect texts(tab, "#point-5 del") == ["Ace"]
  open_point(tab, 5)
  expect tab.is_visible("“Ace” doesn’t fit who was serving, so saving drops it.")
  tab.click("Save")
  expect texts(tab, "#point-5") == ["Point 5: Mia 0–15"]
}

test "leftovers outlast a reload, and count again when the match is reopened" {
  tab = match_with_leftovers()
  tab.reload()
  tab.click("Score")
  expect board(tab) == "10 / 0" and tab.is_disabled("Undo")
  tab.click("Review")
  expect texts(tab, ".leftovers .winner") == ["Zoe", "Zoe"]
  open_point(tab, 1)
  tab.click("Remove this point")
  tab.click("Apply correction")
  tab.click("Score")
  expect board(tab) == "9* / 2" and not tab.is_visible("Review")
}

test "leftovers are discarded only after a yes" {
  tab = match_with_leftovers()
  tab.click("Discard leftovers")
  tab.click("Cancel")
  expect tab.is_visible("2 points left over")
  tab.click("Discard leftovers")
  tab.click("Discard")
  expect tab.count(css(".point-chip")) == 10 and not tab.is_visible("2 points left over")
}

test "the key for Undo is off too while there are leftovers" {
  tab = match_with_leftovers()
  tab.click("Score")
  tab.press("u")
  expect tab.is_visible("2 points are left over after the match.")
}

test "one leftover can be changed or removed by itself" {
  tab = match_with_leftovers()
  open_point(tab, 11)
  expect texts(tab, ".situation") == ["Left over after the match"]
  tab.click("Ace")
  tab.click("Save")
  expect texts(tab, ".leftovers .point-chip") == ["Point 11: Zoe #11 Ace", "Point 12: Zoe #12"]
  open_point(tab, 12)
  tab.click("Remove this point")
  expect texts(tab, ".leftovers .point-chip") == ["Point 11: Zoe #11 Ace"]
}

test "a yes doesn't discard leftovers that another tab has added since the question" {
  tab = match_with_leftovers()
  tab.click("Discard leftovers")
  other = open_tab(tab.address())
  open_point(other, 11)
  other.click("Add a point before it for Mia")
  tab.click("Discard")
  expect tab.is_visible("The match changed in another tab, so nothing was corrected.")
  expect texts(tab, ".leftovers .winner") == ["Mia", "Zoe", "Zoe"]
}

test "a point that another tab has taken back can't be corrected" {
  tab = start_match()
  tap(tab, "po")
  other = open_tab(tab.address())
  open_point(tab, 2)
  other.click("Undo")
  tab.click("Remove this point")
  expect tab.is_visible("The match changed in another tab, so nothing was corrected.")
  expect texts(tab, ".game b") == ["15–0"]
}

test "a standing fault passes to whoever a correction shows to be serving" {
  tab = start_match()
  tap(tab, "ppp")
  tab.click("Fault")
  open_point(tab, 1)
  tab.click("Add a point before it for Mia")
  tab.click("Apply correction")
  tab.click("Score")
  expect board(tab) == "1 0 / 0 0*" and tab.is_visible("Second serve")
  tab.click("Double fault")
  expect board(tab) == "1 15 / 0 0*"
}

test "noting how the last point ended leaves the next point's fault standing" {
  tab = start_match()
  tap(tab, "p")
  tab.click("Fault")
  tab.click("Winner")
  expect board(tab) == "0 15* / 0 0" and tab.is_visible("Second serve")
}

test "a preview's picture can be scrolled from the keyboard" {
  tab = open_tab("/")
  tab.click("Explore this sample match")
  choose_format(tab, "Fast4")
  expect tab.overflows_horizontally(css(".strip"))
  tab.press("shift+tab")
  expect tab.is_focused(css(".strip"))
}
