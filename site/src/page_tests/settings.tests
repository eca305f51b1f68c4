import test_tabs { css }
import ../rules/helpers { love_games }
import ./driver { board, start_match, tap, texts }

with test_tabs

test "a name and the first server can be put right during the match" {
  tab = start_match()
  tap(tab, "pppp o")
  tab.click("More")
  tab.click("Change names or format")
  tab.type("Their opponent", "Zoë")
  tab.click(css(".pick.side-opponent"))
  tab.click("Save")
  expect board(tab) == "1 0* / 0 15" and tab.is_visible("Point to Zoë")
}

test "a shorter format is previewed, and keeps the points that it leaves over" {
  tab = start_match()
  tap(tab, love_games("pppppp") + "oop")
  tab.click("More")
  tab.click("Change names or format")
  tab.type("Format", "One set")
  tab.click("Save")
  expect board(tab) == "6 0 15* / 0 0 30"
  expect texts(tab, ".consequences li")
    == ["Mia wins the match.", "3 points are left over, and kept for review."]
  tab.click("Apply correction")
  expect board(tab) == "6 / 0" and texts(tab, ".chances p") == ["Mia 100%", "Zoe 0%"]
  tab.click("Report")
  expect tab.is_visible("3 points are left over after the match.")
  expect texts(tab, ".figures-panel td")[..3] == ["Points won", "100% 24/24", "0% 0/24"]
}

test "a summary can be copied to send to someone" {
  tab = start_match(format: "One tiebreak to 10")
  for name in ["Mia", "Zoe"] { tab.type("{name}’s serve strength", "50") }
  tap(tab, "o")
  tab.click("More")
  tab.click("Copy a summary")
  expect tab.copied() == """
    Mia v Zoe, [0–1] so far
    • Match tiebreak, Mia serving at 0–0: Zoe took a mini-break (chance of winning 50% → 59%)
    """
}
