import test_tabs { BrowserTab, css }
import ./driver { click_each, enter_score, rows, set_score, start_match, style, tap, texts }

with test_tabs

test "the figures count what was tapped" {
  tab = start_match()
  (mia, zoe) = ("Point to Mia", "Point to Zoe")

  // Mia serves, falls 15-40 behind, saves one break point and loses the next.
  click_each(tab, [mia, "Ace", "Fault", "Double fault", zoe, "Winner", zoe, "Mia’s error"])
  click_each(tab, ["Fault", mia, zoe, "Mia’s error"])

  // Zoe holds to 15.
  click_each(tab, [zoe, zoe, "Winner", "Fault", mia, "Winner", zoe, zoe, "Report"])
  expect rows(tab, ".figures-panel", 3) == [
    "Points won | 27% 3/11 | 73% 8/11",
    "Break points won | None played | 50% 1/2",
    "Break points saved | 50% 1/2 | None played",
    "Service games held | 0% 0/1 | 100% 1/1",
    "Points won on serve | 33% 2/6 | 80% 4/5",
    "First serves in | 67% 4/6 | 80% 4/5",
    "Won on first serve | 25% 1/4 | 100% 4/4",
    "Won on second serve | 50% 1/2 | 0% 0/1",
    "Double faults | 1 | 0",
    "Aces | 1 | 0",
    "Winners | 1 | 2",
    "Errors | 2 | 0",
  ]
  expect style(tab, ".figures-panel tr:first-child .side-player .track span").contains("width: 27%")
  expect texts(tab, ".breaks p") == ["Mia had none", "Zoe took 1 of 2"]
  expect texts(tab, ".breaks .side-opponent small") == ["Set 1, game 1"]
  expect tab.attribute(css(".chance:not(.taken)"), "aria-label") == "Missed at 15–40"
  expect tab.attribute(css(".chance.taken"), "aria-label") == "Taken at 30–40"
}

test "a scorer who notes no faults isn't told that every first serve went in" {
  tab = start_match()
  tab.click("Report")
  expect tab.is_visible("The report begins with the first point.")
  tab.click("Score")
  tap(tab, "ppo")
  tab.click("Report")
  expect rows(tab, ".figures-panel", 3).last() == "Points won on serve | 67% 2/3 | None played"
}

test "noting a winner brings no first-serve figures" {
  tab = start_match()
  click_each(tab, ["Point to Mia", "Winner", "Report"])
  expect texts(tab, ".measure")[4..]
    == ["Points won on serve", "Double faults", "Aces", "Winners", "Errors"]
}

test "a double fault brings no rows for aces, winners or errors, and any of those brings all three" {
  tab = start_match()
  click_each(tab, ["Fault", "Double fault", "Report"])
  expect texts(tab, ".measure")[8..] == ["Double faults"]
  click_each(tab, ["Score", "Point to Mia", each("Ace", "Winner", "Zoe’s error"), "Report"])
  expect texts(tab, ".measure")[8..] == ["Double faults", "Aces", "Winners", "Errors"]
}

// Every point is a coin toss, so the last few chances can be worked out by hand. Mia goes from 8-8
// (50%) to 8-9 (25%), 9-9 (50%), 10-9 (75%) and 11-9.
fn report_of_close_tiebreak() -> BrowserTab {
  tab = start_match(format: "One tiebreak to 10")
  for name in ["Mia", "Zoe"] { tab.type("{name}’s serve strength", "50") }
  tap(tab, "po".repeat(8) + "oppp")
  click_each(tab, ["Winner", "See where it turned"])
  tab
}

test "the report picks out where the match turned" {
  tab = report_of_close_tiebreak()
  expect texts(tab, ".story header > *")
    == ["Mia beat Zoe [11–9]", "Mia came back from a chance of 25% and saved 1 match point."]

  // From 2-2 a point moves the chance by C(14, 7) / 2^15, and from 5-5 by C(8, 4) / 2^9.
  expect texts(tab, ".turns b") == ["50% → 60%", "50% → 64%", "50% → 75%", "50% → 75%"]
  expect texts(tab, ".turns p")[2..] == ["Zoe earned a match point", "Mia earned a match point"]
  expect texts(tab, ".turns small")[2] == "Match tiebreak, Mia serving at 8–8"
}

test "the chart draws each chance and each stake, and reads out the point that's chosen" {
  tab = report_of_close_tiebreak()
  line = tab.attribute(css(".side-player polyline"), "points") else ""
  expect line.starts_with("0,50 1,40.7 2,50 ") and line.ends_with(" 16,50 17,75 18,50 19,25 20,0")
  expect tab.attribute(css(".half.side-player svg"), "viewBox") == "0 0 20 50"
  expect tab.count(css(".stakes .side-player")) == 11
  expect tab.attribute(css(".stakes rect:nth-child(15)"), "height") == "75"
  expect tab.attribute(css(".stakes rect:nth-child(18)"), "height") == "100"
  third_dot = css(".leaders circle.side-opponent")
  expect tab.attribute(third_dot, "cx") == "85%" and tab.attribute(third_dot, "cy") == "75%"
  tab.type("Point to inspect", "18")
  expect texts(tab, "figcaption")
    == ["Match tiebreak, Zoe serving at 9–8. Mia won it: 25% → 50%, with 50% at stake."]
}

test "the report says how the player fared on the biggest points" {
  tab = report_of_close_tiebreak()
  expect texts(tab, ".big-points dd") == ["75% 3/4", "50% 8/16"]
  expect rows(tab, ".big-points", 3) == [
    "17 | Zoe earned a match point Match tiebreak, Mia serving at 8–8 | 50%",
    "18 | Mia saved a match point Match tiebreak, Zoe serving at 9–8 | 50%",
    "19 | Mia earned a match point Match tiebreak, Zoe serving at 9–9 | 50%",
    "20 | Mia won the match with a winner Match tiebreak, Mia serving at 10–9 | 50%",
  ]
  expect tab.has_text(
    css(".verdict"),
    "Mia won 3 of the 4 points with most at stake, more than the 2.0 ",
  )

  // She served two of the four, so she's now expected to win 0.9 + 0.5 + 0.5 + 0.9 of them.
  tab.type("Mia’s serve strength", "90")
  expect tab.has_text(css(".verdict"), "close to the 2.8 ")
}

test "a single biggest point is told as won or lost" {
  (letter, verb) = each(("p", "won"), ("o", "lost"))
  tab = start_match()
  tap(tab, letter)
  tab.click("Report")
  expect texts(tab, ".verdict") == [
    "Mia {verb} the point with most at stake. The serve strengths put Mia’s chance of winning it at 55%.",
  ]
}

test "the chart marks the sets, and follows the pointer" {
  tab = start_match(format: "Fast4")
  tap(tab, "p".repeat(16) + "oooo")
  expect texts(tab, ".set") == ["Set 1", "Set 2"]
    and style(tab, ".set + .set").contains("left: 80%")
  tab.point_at(css(".plot"), tab.bounding_box(css(".plot")).width * 0.87, 20.0)
  expect texts(tab, "figcaption b") == ["Set 2, Mia serving at 0–0, 0–15."]
}

test "the chart marks 0%, 50% and 100%, and says whose chance that is" {
  set_time_limit(120s)
  tab = start_match()
  tap(tab, "p")
  tab.click(each("Score", "Report"))
  expect texts(tab, ".tick") == ["100%", "50%", "0%"]
  expect tab.has_text(css("figcaption"), "The line is Mia’s chance of winning.")
  plot = tab.bounding_box(css(".halves"))
  for i, down in [0.0, 0.5, 1.0] {
    tick = tab.bounding_box(css(".tick:nth-of-type({i + 1})"))
    expect (tick.y + tick.height / 2.0 - (plot.y + plot.height * down)).abs() < 1.0
    expect tick.height < 20.0
  }
}

test "a first-serve figure from one noted fault says what it counts" {
  tab = start_match()
  click_each(tab, ["Fault", "Point to Mia", "Point to Mia", "Report"])
  expect tab.has_text(css(".figures-panel .hint"), "count only where you noted them")
}

test "whenever a note adds a figure, the report says that it counts only what was noted" {
  tab = start_match()
  click_each(tab, ["Point to Mia", "Report"])
  plain = texts(tab, ".measure")
  tab.click("Score")
  if each(false, true) { tab.click("Fault") }
  tab.click("Point to Mia")
  if each(false, true) { tab.click("Winner") }
  tab.click("Report")
  expect tab.has_text(css(".figures-panel .hint"), "count only where you noted them")
    == (texts(tab, ".measure") != plain)
}

const unseen = "Part of the match wasn’t seen, so only the recorded points are counted."

test "after a late arrival the figures count only what was recorded, and the summary says so too" {
  tab = start_match()
  tab.click("Set the score")
  enter_score(tab, "6-4 2-1, 30-15")
  click_each(tab, [css(".pick.side-player"), "Save", "Point to Mia", "Point to Mia", "Report"])
  if each(false, true) { tab.reload() }
  expect rows(tab, ".figures-panel", 3) == [
    "Points won | 100% 2/2 | 0% 0/2",
    "Break points won | None played | None played",
    "Break points saved | None played | None played",
    "Service games held | 100% 1/1 | None played",
    "Points won on serve | 100% 2/2 | None played",
  ]
  expect texts(tab, ".story header > *") == ["Mia v Zoe, 6–4 3–1 so far", unseen]
  click_each(tab, ["More", "Copy a summary"])
  expect (tab.copied() else "").lines()[..2] == ["Mia v Zoe, 6–4 3–1 so far", unseen]
}

test "recorded points still count when a gap lowers the score, or ends their game" {
  tab = start_match()
  tap(tab, "ppo")
  set_score(tab, "0-0, 15-30")
  tab.click("Report")
  expect rows(tab, ".figures-panel", 3)[0] == "Points won | 67% 2/3 | 33% 1/3"
  tab.click("Score")
  tap(tab, "op")
  set_score(tab, "0-1, 0-0")
  tab.click("Report")
  expect texts(tab, ".breaks p") == ["Mia had none", "Zoe took 0 of 1"]
  expect rows(tab, ".figures-panel", 3)[3] == "Service games held | None played | None played"
}

test "a match that's only a final score is reported as that" {
  tab = start_match()
  set_score(tab, "6-7 2-6")
  tab.click("Report")
  expect texts(tab, ".panel > *")
    == ["Zoe beat Mia 7–6 6–2", "Part of the match wasn’t seen, and no point has been recorded."]
}

test "the chart's line breaks at a gap, and the bars, markers and pointer go around it" {
  tab = start_match(format: "One tiebreak to 10")
  for name in ["Mia", "Zoe"] { tab.type("{name}’s serve strength", "50") }
  set_score(tab, "tiebreak 8-8")
  tap(tab, "o")
  set_score(tab, "tiebreak 10-9")
  tap(tab, "p")
  tab.click("Report")
  expect [1, 2].filter_map(
    n => tab.attribute(css(".side-player polyline:nth-of-type({n})"), "points")
  ) == ["1,50 2,75", "3,25 4,0"]
  expect tab.count(css(".unseen")) == 2 and tab.count(css(".stakes rect")) == 2
  expect tab.attribute(css(".stakes .side-player"), "x") == "3.15"
  expect tab.attribute(css(".leaders circle.side-opponent"), "cx") == "50%"
  expect texts(tab, ".set") == ["Set 1"]
  tab.point_at(css(".plot"), tab.bounding_box(css(".plot")).width * 0.8, 20.0)
  expect texts(tab, "figcaption b") == ["Match tiebreak, Mia serving at 10–9."]
}

test "setting a tiebreak back across a change of ends lists no turning point twice" {
  tab = start_match(format: "One tiebreak to 10")
  tap(tab, "popopop")
  set_score(tab, "tiebreak 3-2")
  tap(tab, "op")
  tab.click("Report")
  expect texts(tab, ".turns b") == ["50% → 61%", "50% → 62%"]
  expect texts(tab, ".turns p") == ["Mia took a mini-break", "Mia took a mini-break"]
  expect texts(tab, ".turns small")
    == ["Match tiebreak, Zoe serving at 1–1", "Match tiebreak, Zoe serving at 3–3"]
}

test "a summary can be copied to send to someone" {
  tab = start_match(format: "One tiebreak to 10")
  for name in ["Mia", "Zoe"] { tab.type("{name}’s serve strength", "50") }
  tap(tab, "o")
  tab.click("More")
  tab.click("Copy a summary")
  expect tab.copied() == """
    Mia v Zoe, [0–1] so far
    • Match tiebreak, Mia serving at 0–0: Zoe took a mini-break (chance of winning 50% → 59%)
    """
}
