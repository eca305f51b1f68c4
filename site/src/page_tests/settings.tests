import test_tabs { css }
import ../rules/helpers { love_games }
import ./driver {
  board, choose_format, click_each, enter_score, open_settings, pick_first_server, start_match, tap,
  texts,
}

with test_tabs

test "a name and the first server can be put right during the match" {
  tab = start_match()
  tap(tab, "pppp o")
  open_settings(tab)
  tab.type("Their opponent", "Zoë")
  tab.click(css(".pick.side-opponent"))
  tab.click("Save")
  expect board(tab) == "1 0* / 0 15" and tab.is_visible("Point to Zoë")
}

test "the form warns of a change of first server, once there are points" {
  tab = start_match()
  pick_first_server(tab, :opponent)
  expect texts(tab, "form .warning").is_empty()
  tab.click("Cancel")
  tap(tab, "p")
  pick_first_server(tab, :opponent)
  expect texts(tab, "form .warning")
    == ["This swaps who served every point so far, so holds become breaks and breaks become holds."]
  tab.click(css(".pick.side-player"))
  expect texts(tab, "form .warning").is_empty()
}

test "a change of first server swaps holds and breaks at once, and changing back loses nothing" {
  tab = start_match()
  tap(tab, "pppp")
  tab.click("Ace")
  tap(tab, "pppp")
  tab.click("Points")
  log = texts(tab, ".game")
  expect texts(tab, ".game h3") == ["Game 2 Mia broke for 2–0", "Game 1 Mia held for 1–0"]

  pick_first_server(tab, :opponent)
  tab.click("Save")
  expect texts(tab, ".game h3") == ["Game 2 Mia held for 2–0", "Game 1 Mia broke for 1–0"]
  expect texts(tab, ".game del") == ["Ace"]

  pick_first_server(tab, :player)
  tab.click("Save")
  expect texts(tab, ".game") == log and texts(tab, ".game del").is_empty()
}

test "a shorter format is previewed, and keeps the points that it leaves over" {
  tab = start_match()
  tap(tab, love_games("pppppp") + "oop")
  choose_format(tab, "One set")
  expect board(tab) == "6 0 15* / 0 0 30"
  expect texts(tab, ".consequences li")
    == ["Mia wins the match.", "3 points are left over, and kept for review."]
  tab.click("Apply correction")
  expect board(tab) == "6 / 0" and texts(tab, ".chances p") == ["Mia 100%", "Zoe 0%"]
  tab.click("Report")
  expect tab.is_visible("3 points are left over after the match.")
  expect texts(tab, ".figures-panel td")[..3] == ["Points won", "100% 24/24", "0% 0/24"]
}

test "declining a new format keeps the new names" {
  tab = start_match()
  tap(tab, "pppp")
  pick_first_server(tab, :opponent)
  tab.type("Their opponent", "Zoë")
  tab.type("Format", "One tiebreak to 10")
  tab.click("Save")
  tab.click("Keep as it is")
  expect board(tab) == "1 0 / 0 0*" and tab.is_visible("Point to Zoë")
}

test "a preview that holds a new first server says so" {
  tab = start_match()
  tap(tab, "pppp")
  pick_first_server(tab, :opponent)
  tab.type("Format", "One tiebreak to 10")
  tab.click("Save")
  expect texts(tab, ".preview h2") == ["Change the format and the first server?"]
}

test "a format that makes the game in play a tiebreak moves no boundary, and applies at once" {
  tab = start_match()
  tap(tab, "pp")
  choose_format(tab, "One tiebreak to 10")
  expect board(tab) == "2 / 0*"
}

test "a gap alone brings the warning, and undoing it keeps the server who was chosen with it" {
  tab = start_match()
  tab.click("Set the score")
  enter_score(tab, "2-0")
  click_each(tab, [css(".pick.side-opponent"), "Save"])
  pick_first_server(tab, :player)
  expect tab.has_text(css("form .warning"), "This swaps who served every point so far")
  click_each(tab, ["Cancel", "Undo", "Apply correction"])
  expect board(tab) == "0 0 / 0 0*" and texts(tab, ".instructions span") == ["Zoe to serve"]
}
