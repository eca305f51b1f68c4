import test_tabs { BrowserTab, css, open_tab }
import ./driver {
  board, choose_format, click_each, enter_score, open_gap, open_settings, retire, saved_file,
  set_score, start_match, tap, texts,
}

with test_tabs

fn offers_retirement(tab: BrowserTab) -> Bool {
  tab.click("More")
  is_offered = tab.is_visible("A player retired")
  tab.press("escape")
  is_offered
}

// Mia leads 6-0, 0-1, 30-0.
fn match_in_second_set() -> BrowserTab {
  tab = start_match()
  tap(tab, "p".repeat(24) + "oooo pp")
  tab
}

test "the other player wins, whoever was ahead, and the scoreboard stays where play stopped" {
  (name, call, chances) = each(
    ("Zoe", "Zoe retires. Match to Mia", "100% 0%"),
    ("Mia", "Mia retires. Match to Zoe", "0% 100%"),
  )
  tab = match_in_second_set()
  retire(tab, name)
  if each(false, true) { tab.reload() }
  expect board(tab) == "6 0 30 / 0 1 0"
  expect texts(tab, ".umpire") == [call]
  expect texts(tab, ".chances b").join(" ") == chances and texts(tab, ".next-point").is_empty()
  expect texts(tab, ".scoring button") == ["See where it turned", "Undo"]
}

test "a retirement can be cancelled, stops the keys, and is undone back to the second serve" {
  tab = start_match()
  tap(tab, "ppppp")
  tab.click("Fault")
  in_play = tab.stored_file(saved_file(tab))
  click_each(tab, ["More", "A player retired"])
  tab.press("1")
  if each(true, false) { tab.click("Cancel") } else { tab.press("escape") }
  expect tab.stored_file(saved_file(tab)) == in_play

  retire(tab, "Zoe")
  retired = tab.stored_file(saved_file(tab))
  for key in ["1", "2", "f"] {
    tab.press(key)
    expect tab.stored_file(saved_file(tab)) == retired
  }

  expect not offers_retirement(tab) and not tab.is_visible("Second serve")
  tab.press("u")
  expect tab.is_visible("Take back the retirement?")
  tab.click("Apply correction")
  expect board(tab) == "1 15 / 0 0*" and tab.is_visible("Second serve")
  expect tab.stored_file(saved_file(tab)) == in_play and offers_retirement(tab)
}

test "nobody can retire from a match that has been won" {
  tab = start_match(format: "One tiebreak to 10")
  tap(tab, "p".repeat(10))
  expect not offers_retirement(tab)
}

test "the report, the summary and the list give the result, and tell of no comeback" {
  (name, result) = each(("Zoe", "Mia beat Zoe 6–0 0–1 ret."), ("Mia", "Zoe beat Mia 0–6 1–0 ret."))
  tab = match_in_second_set()
  retire(tab, name)
  if each(false, true) { tab.reload() }
  tab.click("All matches")
  expect texts(tab, ".saved b") == [result] and not tab.is_visible("In play")
  tab.click(css(".saved a"))
  expect texts(tab, ".story header > *") == [result] and tab.is_visible("Where it turned")
  click_each(tab, ["More", "Copy a summary"])
  expect (tab.copied() else "").lines().filter(line => not line.starts_with("•")) == [result]
}

// All of the report below its headline.
fn analysis(tab: BrowserTab) -> (List<Text>, Text?, Int) {
  (
    texts(tab, ".chart, .turns, .big-points, .breaks, .figures-panel"),
    tab.attribute(css(".side-player polyline"), "points"),
    tab.count(css(".chart *")),
  )
}

test "a retirement changes no figure, and neither the chart nor the biggest or turning points" {
  tab = match_in_second_set()
  tab.click("Report")
  before = analysis(tab)
  expect before.0.size == 5 and before.1 is not none
  retire(tab, each("Zoe", "Mia"))
  expect analysis(tab) == before
  figures = texts(tab, ".figures-panel td")
  expect figures[..3] == ["Points won", "87% 26/30", "13% 4/30"]
  expect figures[9..12] == ["Service games held", "75% 3/4", "0% 0/3"]
}

test "a set with no games or points is left out, unless it's the first" {
  (points, result) = each(
    (24, "Mia beat Zoe 6–0 ret."),
    (25, "Mia beat Zoe 6–0 0–0 ret."),
    (0, "Mia beat Zoe 0–0 ret."),
  )
  tab = start_match()
  tap(tab, "p".repeat(points))
  retire(tab, "Zoe")
  tab.click("Report")
  expect tab.is_visible(result) and not tab.screen().contains("wasn’t seen")
}

test "after a gap, a match tiebreak's points are printed and a set tiebreak's aren't" {
  (format, score, name, result) = each(
    (
      "Two sets and a match tiebreak",
      "6-4 4-6, tiebreak 5-3",
      "Mia",
      "Zoe beat Mia 4–6 6–4 [3–5] ret.",
    ),
    ("Best of three sets", "6-6, tiebreak 3-2", "Zoe", "Mia beat Zoe 6–6 ret."),
  )
  tab = start_match(format: format)
  set_score(tab, score)
  retire(tab, name)
  tab.click("Report")
  expect texts(tab, ".panel > *")
    == [result, "Part of the match wasn’t seen, and no point has been recorded."]
}

test "the log shows a retirement last, where it outlasts a correction and can be removed" {
  tab = start_match()
  tap(tab, "ppp")
  has_fault = each(false, true)
  if has_fault { tab.click("Fault") }
  retire(tab, "Zoe")
  tab.click("Points")
  expect texts(tab, ".game h3") == ["Game 1 Play stopped"]
  expect texts(tab, ".chips button")[2..] == ["Point 3: Mia 40–0", "Zoe retired"]

  click_each(tab, [css("#point-1"), "Add a point before it for Mia"])
  expect texts(tab, ".consequences li") == ["1 game ends on a new point."]
  tab.click("Apply correction")
  expect texts(tab, ".game h3") == ["Game 2 Play stopped", "Game 1 Mia held for 1–0"]
  tab.click("Report")
  expect texts(tab, ".story h2") == ["Mia beat Zoe 1–0 ret."]

  click_each(tab, ["Points", "Zoe retired", "Remove this retirement"])
  expect board(tab, within: ".now") == "1 0 / 0 0" and tab.count(css(".mark .cross")) == 1
  click_each(tab, ["Apply correction", "Score"])
  expect board(tab) == "1 0 / 0 0*" and tab.is_visible("Second serve") == has_fault
}

test "a gap, the names and the format can be corrected after a retirement" {
  tab = start_match()
  set_score(tab, "3-1")
  retire(tab, "Zoe")
  open_gap(tab)
  enter_score(tab, "4-1")
  click_each(tab, ["Save", "Apply correction"])
  open_settings(tab)
  tab.type("Their opponent", "Zoë")
  tab.click("Save")
  choose_format(tab, "Short sets")
  click_each(tab, ["Apply correction", "Score"])
  expect board(tab) == "4 0 0 / 1 0 0" and tab.is_visible("Zoë retires. Match to Mia")
}

fn match_with_leftover_retirement() -> BrowserTab {
  tab = match_in_second_set()
  tab.click("Fault")
  retire(tab, "Mia")
  choose_format(tab, "One set")
  tab.click("Apply correction")
  tab
}

test "a retirement is left over by a shorter format, and counts again in the longer" {
  tab = match_with_leftover_retirement()
  expect tab.is_visible("Game, set and match, Mia") and tab.is_disabled("Undo")
  tab.click("Report")
  expect texts(tab, ".story h2") == ["Mia beat Zoe 6–0"]
  expect tab.is_visible("6 points and 1 retirement are left over after the match.")
  choose_format(tab, "Best of three sets")
  tab.click("Apply correction")
  expect texts(tab, ".story h2") == ["Zoe beat Mia 0–6 1–0 ret."]
}

test "a leftover retirement can be removed by itself, which gives a finished match no fault" {
  tab = match_with_leftover_retirement()
  click_each(tab, ["Review", "Mia retired", "Remove this retirement", "Apply correction", "Score"])
  expect tab.is_visible("6 points are left over after the match.")
  expect not tab.is_visible("Second serve")
}

test "nothing that's pressed at random breaks a match with a retirement" {
  set_time_limit(5m)
  tab = start_match(format: "Fast4")
  tap(tab, each("", "pppp o"))
  retire(tab, "Mia")
  tab.click("Points")
  expect tab.run_random_steps(40) succeeds
}

test "on a small phone, a call with two long names stays clear of the scoreboard" {
  set_time_limit(120s)
  tab = open_tab("/")
  tab.resize(320, 640)
  tab.type("Your player", "ALEXANDRA WOJCIECHOWSKA")
  tab.type("Their opponent", "ANASTASIA PAVLYUCHENKOVA")
  tab.click("Start scoring")
  retire(tab, "ANASTASIA PAVLYUCHENKOVA")
  scoreboard = tab.bounding_box(css(".scoreboard"))
  expect tab.bounding_box(css(".call")).y >= scoreboard.y + scoreboard.height
  expect not tab.overflows_horizontally(css("html"))
}

test "a leftover point, gap and retirement are discarded together, and don't come back" {
  tab = start_match()
  tap(tab, "p".repeat(24))
  set_score(tab, "6-0 2-1")
  tap(tab, "o")
  retire(tab, "Mia")
  choose_format(tab, "One set")
  tab.click("Apply correction")
  open_gap(tab)
  expect texts(tab, ".score-form .warning") == ["The match would be over before that score."]
  click_each(tab, ["Cancel", "Discard leftovers"])
  expect tab.is_visible("Discard 1 leftover point, 1 leftover gap and 1 leftover retirement?")
  tab.click("Discard")
  choose_format(tab, "Best of three sets")
  click_each(tab, ["Apply correction", "Score"])
  expect board(tab) == "6 0 0* / 0 0 0" and texts(tab, ".instructions span") == ["Mia to serve"]
  expect offers_retirement(tab)
}
