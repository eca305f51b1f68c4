// Whole tiebreaks in the formats whose serve and ends differ from the usual.
import test_tabs { BrowserTab, open_tab }
import ./driver { set_score, start_match, tap, texts }

with test_tabs

fn instructions(tab: BrowserTab) -> List<Text> { texts(tab, ".instructions span") }

test "a Fast4 tiebreak is called from a stated 2-2 to its deciding point" {
  tab = start_match(format: "Fast4")
  set_score(tab, "3-3, tiebreak 2-2")
  expect texts(tab, ".call") == ["2 all"] and instructions(tab) == ["Change ends", "Mia to serve"]
  tap(tab, "po")
  expect instructions(tab) == ["Zoe to serve"]
  tap(tab, "po")
  expect instructions(tab) == ["Mia picks the side"]
  tap(tab, "o")
  expect texts(tab, ".call") == ["Game and set, Zoe"]
  expect instructions(tab) == ["Change ends", "Zoe to serve"]
  tab.click("Report")
  expect texts(tab, ".turns p") == ["Zoe took the set"] and texts(tab, ".turns b") == ["52% → 75%"]
}

test "a tiebreak to 10 in Fast4's final set changes ends after six points, and not four" {
  tab = open_tab("/")
  tab.type("Your player", "Mia")
  tab.type("Their opponent", "Zoe")
  tab.type("Format", "Fast4")
  tab.click("Adjust the rules")
  tab.type("Final set", "A set whose tiebreak goes to 10")
  expect texts(tab, ".description") == [
    "Best of 3 sets to 4 games, with a tiebreak to 5 at 3–3. The final set’s tiebreak goes to 10. One point decides a game at deuce.",
  ]
  tab.click("Start scoring")
  set_score(tab, "4-0 0-4 3-3")
  expect instructions(tab) == ["Tiebreak to 10", "Mia to serve"]
  tap(tab, "popo")
  expect instructions(tab).is_empty()
  tap(tab, "po")
  expect instructions(tab) == ["Change ends"]
  tap(tab, "ppppppp")
  tab.click("Report")
  expect texts(tab, ".story h2") == ["Mia beat Zoe 4–0 0–4 4–3(3)"]
}
