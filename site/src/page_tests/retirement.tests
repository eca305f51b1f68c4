import test_tabs { BrowserTab }
import ./driver { board, saved_file, start_match, tap, texts }

with test_tabs

fn retire(tab: BrowserTab, name: Str) {
  for label in ["More", "A player retired", "{name} retired"] { tab.click(label) }
}

fn offers_retirement(tab: BrowserTab) -> Bool {
  tab.click("More")
  is_offered = tab.is_visible("A player retired")
  tab.press("escape")
  is_offered
}

// Mia leads 6-0, 0-1, 30-0.
fn match_in_second_set() -> BrowserTab {
  tab = start_match()
  tap(tab, "p".repeat(24) + "oooo pp")
  tab
}

test "the other player wins, whoever was ahead, and the scoreboard stays where play stopped" {
  (name, call, chances) = each(
    ("Zoe", "Zoe retires. Match to Mia", "100% 0%"),
    ("Mia", "Mia retires. Match to Zoe", "0% 100%"),
  )
  tab = match_in_second_set()
  retire(tab, name)
  if each(false, true) { tab.reload() }
  expect board(tab) == "6 0 30 / 0 1 0"
  expect texts(tab, ".umpire") == [call]
  expect texts(tab, ".chances b").join(" ") == chances and texts(tab, ".next-point").is_empty()
  expect texts(tab, ".scoring button") == ["See where it turned", "Undo"]
}

test "a retirement can be cancelled, stops the keys, and is undone back to the second serve" {
  tab = start_match()
  tap(tab, "ppppp")
  tab.click("Fault")
  in_play = tab.stored_file(saved_file(tab))
  for label in ["More", "A player retired"] { tab.click(label) }
  tab.press("1")
  if each(true, false) { tab.click("Cancel") } else { tab.press("escape") }
  expect tab.stored_file(saved_file(tab)) == in_play

  retire(tab, "Zoe")
  retired = tab.stored_file(saved_file(tab))
  for key in ["1", "2", "f"] {
    tab.press(key)
    expect tab.stored_file(saved_file(tab)) == retired
  }

  expect not offers_retirement(tab) and not tab.is_visible("Second serve")
  tab.press("u")
  expect tab.is_visible("Take back the retirement?")
  tab.click("Apply correction")
  expect board(tab) == "1 15 / 0 0*" and tab.is_visible("Second serve")
  expect tab.stored_file(saved_file(tab)) == in_play and offers_retirement(tab)
}

test "nobody can retire from a match that has been won" {
  tab = start_match(format: "One tiebreak to 10")
  tap(tab, "p".repeat(10))
  expect not offers_retirement(tab)
}
