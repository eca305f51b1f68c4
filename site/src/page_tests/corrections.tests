import test_tabs { css, open_tab }
import ../rules/helpers { love_games }
import ./driver { board, choose_format, match_with_leftovers, open_point, start_match, tap, texts }

with test_tabs

test "a correction within a game applies at once" {
  tab = start_match()
  tap(tab, "ppopp o")
  open_point(tab, 3)
  expect texts(tab, ".situation") == ["Set 1, Mia serving at 0–0, 30–0"]
  tab.click("Remove this point")
  expect texts(tab, ".game b") == ["15–0", "15–0", "30–0", "40–0", "Game"]
}

test "a missed point goes in before the one that was opened" {
  tab = start_match()
  tap(tab, "pp")
  open_point(tab, 2)
  tab.click("Add a point before it for Zoe")
  expect texts(tab, ".game .winner") == ["Mia", "Zoe", "Mia"]
}

test "a correction that moves a game's end changes nothing until it's applied" {
  tab = start_match()
  tap(tab, love_games("pp"))
  open_point(tab, 2)
  tab.click(css(".pick.side-opponent"))
  tab.click("Save")
  expect board(tab, within: ".after") == "1 40 / 0 0*"
  applies = each(true, false)
  tab.click(if applies { "Apply correction" } else { "Keep as it is" })
  tab.click("Score")
  expect board(tab) == if applies { "1 40 / 0 0*" } else { "2 0* / 0 0" }
}

test "an edit that's canceled is forgotten" {
  tab = start_match()
  tap(tab, "p")
  open_point(tab, 1)
  tab.click(css(".pick.side-opponent"))
  tab.click("Cancel")
  open_point(tab, 1)
  tab.click("The first serve was a fault")
  tab.click("Save")
  expect texts(tab, "#point-1") == ["Point 1: Mia 15–0 2nd serve"]
}

test "leftovers outlast a reload, and count again when the match is reopened" {
  tab = match_with_leftovers()
  tab.reload()
  tab.click("Score")
  expect board(tab) == "10 / 0" and tab.is_disabled("Undo")
  tab.click("Review")
  expect texts(tab, ".leftovers .winner") == ["Zoe", "Zoe"]
  open_point(tab, 1)
  tab.click("Remove this point")
  tab.click("Apply correction")
  tab.click("Score")
  expect board(tab) == "9* / 2" and not tab.is_visible("Review")
}

test "leftovers are discarded only after a yes" {
  tab = match_with_leftovers()
  tab.click("Discard leftovers")
  tab.click("Cancel")
  expect tab.is_visible("2 points left over")
  tab.click("Discard leftovers")
  tab.click("Discard")
  expect tab.count(css(".point-chip")) == 10 and not tab.is_visible("2 points left over")
}

test "the key for Undo is off too while there are leftovers" {
  tab = match_with_leftovers()
  tab.click("Score")
  tab.press("u")
  expect tab.is_visible("2 points are left over after the match.")
}

test "one leftover can be changed or removed by itself" {
  tab = match_with_leftovers()
  open_point(tab, 11)
  expect texts(tab, ".situation") == ["Left over after the match"]
  tab.click("Ace")
  tab.click("Save")
  expect texts(tab, ".leftovers .point-chip") == ["Point 11: Zoe #11 Ace", "Point 12: Zoe #12"]
  open_point(tab, 12)
  tab.click("Remove this point")
  expect texts(tab, ".leftovers .point-chip") == ["Point 11: Zoe #11 Ace"]
}

test "a standing fault passes to whoever a correction shows to be serving" {
  tab = start_match()
  tap(tab, "ppp")
  tab.click("Fault")
  open_point(tab, 1)
  tab.click("Add a point before it for Mia")
  tab.click("Apply correction")
  tab.click("Score")
  expect board(tab) == "1 0 / 0 0*" and tab.is_visible("Second serve")
  tab.click("Double fault")
  expect board(tab) == "1 15 / 0 0*"
}

test "a preview's picture can be scrolled from the keyboard" {
  tab = open_tab("/")
  tab.click("Explore this sample match")
  choose_format(tab, "Fast4")
  expect tab.overflows_horizontally(css(".strip"))
  tab.press("shift+tab")
  expect tab.is_focused(css(".strip"))
}
