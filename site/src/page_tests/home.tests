import test_tabs { css, open_tab, wait }
import ./driver { board, choose_format, click_each, saved_file, start_match, tap, texts }

with test_tabs

test "matches are listed newest first, and each keeps its own points" {
  tab = start_match()
  tap(tab, "pppp o")
  tab.click("All matches")
  wait(1m)
  tab.click("Start scoring")
  tab.back()
  expect texts(tab, ".saved b") == ["Player v Opponent, 0–0 so far", "Mia v Zoe, 1–0 so far"]
  tab.click(css(".saved li:last-child a"))
  expect board(tab) == "1 0 / 0 15*"
}

test "a match is deleted only after a yes" {
  tab = start_match()
  tab.click("All matches")
  tab.click("Delete Mia v Zoe, 0–0 so far")
  tab.click("Cancel")
  expect tab.is_visible("Your matches")
  tab.click("Delete Mia v Zoe, 0–0 so far")
  tab.click("Delete")
  tab.reload()
  expect not tab.is_visible("Your matches")
}

test "deleting a match leaves the others" {
  tab = start_match()
  tap(tab, "pppp")
  tab.click("All matches")
  tab.click("Start scoring")
  tab.click("All matches")
  tab.click("Delete Player v Opponent, 0–0 so far")
  tab.click("Delete")
  tab.reload()
  expect texts(tab, ".saved b") == ["Mia v Zoe, 1–0 so far"]
}

test "a sample that has been changed is reset after a yes" {
  tab = open_tab("/")
  click_each(tab, ["Explore this sample match", "Score", "Undo", "Apply correction", "All matches"])
  expect texts(tab, ".saved b") == ["Mia v Zoe, 4–6 7–6(7) 5–4 so far"]
  tab.click("Explore this sample match")
  tab.click("Reset")
  tab.reload()
  expect texts(tab, ".story h2") == ["Mia beat Zoe 4–6 7–6(7) 6–4"]
}

test "the sample opens at its report, and is listed just once" {
  tab = open_tab("/")
  for _ in 0..2 {
    tab.click("Explore this sample match")
    expect texts(tab, ".story h2") == ["Mia beat Zoe 4–6 7–6(7) 6–4"]
    tab.click("All matches")
  }

  expect texts(tab, ".saved small") == ["Sample match · Best of three sets"]
}

test "a saved match that can't be read is mentioned, and left alone" {
  tab = open_tab("/")
  tab.store_file("matches/damaged", "not a match".bytes)
  tab.reload()
  expect tab.is_visible("Some of the matches that are saved in this browser couldn’t be read.")
  tab.click("Start scoring")
  expect tab.stored_file("matches/damaged") is not none
}

test "exploring the sample again doesn't erase a match that was scored in it" {
  tab = open_tab("/")
  click_each(tab, ["Explore this sample match", "Score"])
  choose_format(tab, "Best of five sets")
  tab.click("Apply correction")
  tap(tab, "oooo")
  click_each(tab, ["All matches", "Explore this sample match"])
  tab.press("escape")
  tab.visit("/")
  expect texts(tab, ".saved b") == ["Mia v Zoe, 4–6 7–6(7) 6–4 0–1 so far"]
}

test "without a yes, no control on the home page alters what someone has saved" {
  set_time_limit(5m)
  tab = open_tab("/")
  (opener, change) = each(("Start scoring", "Fault"), ("Explore this sample match", "Winner"))
  click_each(tab, [opener, "Score", change])
  file = saved_file(tab)
  saved = tab.stored_file(file) else panic("the match wasn't saved")

  tab.visit("/")
  for position in 1..=tab.count(css("a, button, input, select, summary")) {
    tab.visit("/")
    for _ in 0..position { tab.press("tab") }
    for key in ["enter", "escape"] { tab.press(key) }
    expect tab.stored_file(file) == saved
  }
}

test "a match that was saved before there were gaps opens as it was, and can go on" {
  saved = `{"names":{"player":"Mia","opponent":"Zoe"},"started":"2027-01-01T09:00:00.000252Z",`
    + `"card":{"setup":{"format":{"sets_to_win":1,"set_kind":"pro","final_set":"ordinary",`
    + `"is_no_ad":false},"first_server":"opponent"},"points":[`
    + `{"winner":"opponent","had_fault":false,"ending":"ace"},`
    + `{"winner":"player","had_fault":true,"ending":"double_fault"},`
    + `{"winner":"player","had_fault":true}],"is_second_serve":true},`
    + `"strengths":{"player":60,"opponent":45},"is_court_flipped":false}`
  tab = open_tab("/")
  tab.store_file("matches/old", saved.bytes)
  tab.visit("/?match=old")
  expect board(tab) == "0 30 / 0 15*" and tab.is_visible("Second serve")
  expect tab.is_visible("Pro set") and texts(tab, ".strength b") == ["60%", "45%"]
  tap(tab, "o")
  tab.reload()
  tab.click("Points")
  expect texts(tab, ".point-chip") == [
    "Point 1: Zoe 15–0 Ace",
    "Point 2: Mia 15–15 Double fault",
    "Point 3: Mia 15–30 2nd serve",
    "Point 4: Zoe 30–30 2nd serve",
  ]
}

test "a match that was saved before there were retirements opens as it was" {
  saved = `{"names":{"player":"Mia","opponent":"Zoe"},"started":"2027-01-01T09:00:00.000252Z",`
    + `"card":{"stet_version":2,"setup":{"format":{"sets_to_win":2,"set_kind":"standard",`
    + `"final_set":"ordinary","is_no_ad":false},"first_server":"player"},"points":[`
    + `{"point":{"winner":"player","had_fault":false}},`
    + `{"gap":{"reached":{"sets":[{"player":6,"opponent":4},{"player":2,"opponent":1}],`
    + `"points":{"player":2,"opponent":1},"is_tiebreak":false},"had_fault":true}}],`
    + `"is_second_serve":true},"strengths":{"player":55,"opponent":55},"is_court_flipped":false}`
  tab = open_tab("/")
  tab.store_file("matches/old", saved.bytes)
  tab.visit("/?match=old")
  expect board(tab) == "6 2 30 / 4 1 15*" and tab.is_visible("Second serve")
  click_each(tab, ["Undo", "Undo", "Apply correction"])
  expect board(tab) == "0 15* / 0 0" and tab.is_visible("Second serve")
}
