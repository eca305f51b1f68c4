import test_tabs { css, open_tab }
import ./page_tests/driver { board, click_each, start_match, tap, texts }
import ./rules/helpers { games_all, love_games }

with test_tabs

test "README.md's example runs as it's shown" {
  said = ".call, .instructions span"
  tab = start_match(format: "One tiebreak to 10")
  expect texts(tab, said) == ["Ready? Play", "Tiebreak to 10", "Mia to serve"]
  tap(tab, "p")
  expect texts(tab, said) == ["1–0 Mia", "Zoe to serve"]
  click_each(tab, ["Fault", "Double fault"])
  expect texts(tab, said) == ["2–0 Mia"]
  tap(tab, "oooo")
  expect texts(tab, said) == ["4–2 Zoe", "Change ends"]
  tap(tab, "p".repeat(8))
  expect texts(tab, said) == ["Game, set and match, Mia"]
  tab.click("See where it turned")
  expect texts(tab, ".story header > *")
    == ["Mia beat Zoe [10–4]", "Mia came back from a chance of 29%."]
  expect texts(tab, ".turns li:first-child :is(p, b)") == ["50% → 62%", "Zoe took a mini-break"]
}

test "a game is scored and called, and then the serve and the ends change" {
  tab = start_match()
  expect board(tab) == "0 0* / 0 0"
  tap(tab, "pooo")
  expect board(tab) == "0 15* / 0 40"
  expect texts(tab, ".call") == ["Fifteen–forty"]
  expect texts(tab, ".side-opponent .stake") == ["Break point"]
  tap(tab, "o")
  expect board(tab) == "0 0 / 1 0*"
  expect texts(tab, ".instructions span") == ["Change ends", "Zoe to serve"]
}

test "a set's tiebreak stays on the scoreboard" {
  tab = start_match(format: "Fast4")
  tap(tab, games_all(3) + "ppo")
  expect board(tab) == "3 2 / 3 1*"
  tap(tab, "ppp")
  expect board(tab) == "45 0 0 / 31 0 0*"
  expect texts(tab, ".scoreboard sup") == ["5", "1"]
}

test "a fault outlasts a reload, and a second gives the receiver the point" {
  tab = start_match()
  tap(tab, "p")
  tab.click("Fault")
  tab.reload()
  expect tab.is_visible("Second serve")
  tab.click("Double fault")
  expect board(tab) == "0 15* / 0 15"
  expect not tab.is_visible("Second serve")
}

test "the buttons go when the match is won" {
  tab = start_match(format: "One set")
  tap(tab, love_games("oppppp") + "ppp")
  expect tab.is_visible("Match point") and tab.is_visible("Point to Mia")
  tap(tab, "p")
  expect board(tab) == "6 / 1"
  expect tab.is_visible("Game, set and match, Mia") and not tab.is_visible("Point to Mia")
}

test "names may be left blank, but may not be the same" {
  tab = open_tab("/")
  tab.type("Your player", " opponent ")
  tab.click("Start scoring")
  expect tab.is_visible("Add an initial, so that you can tell them apart.")
  tab.type("Your player", "  ")
  tab.click(css(".pick.side-opponent"))
  tab.click("Start scoring")
  expect tab.is_visible("Player v Opponent")
  expect texts(tab, ".instructions span") == ["Opponent to serve"]
}

test "a format can be adjusted" {
  tab = open_tab("/")
  tab.click("Adjust the rules")
  tab.type("Sets", "One")
  tab.type("Final set", "Just a tiebreak to 7")
  expect tab.is_visible("One tiebreak to 7 points, won by two.")
  tab.click("Start scoring")
  expect tab.is_visible("Custom format") and tab.is_visible("Tiebreak to 7")
}

test "each adjustment gives the rule that its label names" {
  (field, label, rule) = each(
    ("Sets", "Best of three", "Best of 3 sets"),
    ("Sets", "Best of five", "Best of 5 sets"),
    ("Each set", "6 games, tiebreak at 6–6", "to 6 games, with a tiebreak to 7 at 6–6."),
    ("Each set", "4 games, tiebreak at 4–4", "to 4 games, with a tiebreak to 7 at 4–4."),
    ("Each set", "4 games, short tiebreak at 3–3", "to 4 games, with a tiebreak to 5 at 3–3."),
    ("Each set", "8 games, tiebreak at 8–8", "to 8 games, with a tiebreak to 7 at 8–8."),
    ("Final set", "A set whose tiebreak goes to 10", "with a tiebreak to 10 at 6–6."),
    ("Final set", "Just a tiebreak to 10", "One tiebreak to 10 points"),
  )
  tab = open_tab("/")
  tab.type("Format", "One set")
  tab.click("Adjust the rules")
  tab.type(field, label)
  expect tab.has_text(css(".description"), rule)
}

test "the no-ad switch lets one point decide a game" {
  tab = open_tab("/")
  click_each(tab, ["Adjust the rules", "No-ad games", "Start scoring"])
  for key in ["1", "1", "1", "2", "2", "2", "2"] { tab.press(key) }
  expect board(tab) == "0 0 / 1 0*"
}

test "an address for a match that isn't here says so" {
  expect open_tab("/?match=gone").is_visible("That match isn’t saved in this browser.")
}

test "on a small phone everything fits, and the big buttons stay put" {
  set_time_limit(120s)
  tab = open_tab("/")
  tab.resize(360, 640)
  name = "Alexandra Wojciechowska"
  tab.type("Your player", name)
  tab.click("Start scoring")
  button = tab.bounding_box("Point to {name}")
  expect button.y + button.height < 640.0
  for _ in 0..4 { tab.press("1") }
  expect tab.bounding_box("Point to {name}") == button
  for screen in ["Score", "Points", "Report", "All matches"] {
    tab.click(screen)
    expect not tab.overflows_horizontally(css("html"))
  }
}

test "nothing that Tab skips has more in it than shows" {
  set_time_limit(120s)
  tab = open_tab("/")
  tab.resize(360, 640)
  skipped = css("[tabindex='-1']")
  for target in [
    "Explore this sample match",
    "Score",
    "Points",
    css("#point-5"),
    "Add a point before it for Zoe",
    "Keep as it is",
    "All matches",
  ] {
    tab.click(target)
    expect tab.count(skipped) == 0 or not tab.overflows_horizontally(skipped)
  }
}

test "nothing that's pressed at random breaks the page" {
  set_time_limit(120s)
  tab = start_match(format: "Fast4")
  tap(tab, "pppp pppp op")
  tab.click(each("Score", "Points", "Report"))
  expect tab.run_random_steps(40) succeeds
}
