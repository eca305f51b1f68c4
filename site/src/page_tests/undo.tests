import test_tabs { css, wait }
import ./driver { board, choose_format, click_each, set_score, start_match, tap, texts }

with test_tabs

test "Undo takes back a fault, and then a point, at once" {
  tab = start_match()
  expect tab.is_disabled("Undo")
  tap(tab, "po")
  tab.click("Fault")
  tab.click("Undo")
  expect board(tab) == "0 15* / 0 15" and tab.is_visible("Fault")
  tab.click("Undo")
  expect board(tab) == "0 15* / 0 0"
}

test "undoing a point that was played on a second serve goes back to that serve" {
  tab = start_match()
  tab.click("Fault")
  tab.click(each("Double fault", "Point to Mia"))
  tab.click("Undo")
  expect board(tab) == "0 0* / 0 0" and tab.is_visible("Second serve")
}

test "undoing the point that won a game is previewed, and can be declined" {
  tab = start_match()
  tap(tab, "ppopp")
  tab.click("Undo")
  expect tab.is_visible("Take back the last point?")
  expect board(tab, within: ".now") == "1 0 / 0 0*"
  expect board(tab, within: ".after") == "0 40* / 0 15"
  expect texts(tab, ".consequences li") == ["1 game no longer ends where it did."]
  expect tab.count(css(".mark i")) == 9
  expect tab.count(css(".ends-game:first-child")) == 1 and tab.count(css(".ends-game")) == 1
  tab.press("escape")
  expect board(tab) == "1 0 / 0 0*"

  tab.click("Undo")
  tab.click("Apply correction")
  expect board(tab) == "0 40* / 0 15"
}

test "a preview that's left open by a reload or by Back is never applied" {
  tab = start_match()
  tap(tab, "pppp")
  tab.click("Undo")
  if each(true, false) {
    tab.reload()
  } else {
    tab.back()
    tab.forward()
  }

  expect board(tab) == "1 0 / 0 0*" and not tab.is_visible("Apply correction")
}

test "on a phone, a run of taps on Undo can't apply the preview that it opens" {
  tab = start_match()
  tab.resize(390, 664)
  tap(tab, "pppp")
  undo = tab.bounding_box("Undo")
  tab.tap("Undo")

  // The thumb comes down again in the same place, just after a double tap would have been dropped.
  wait(600ms)
  preview = tab.bounding_box(css(".preview"))
  (x, y) = (undo.x + undo.width / 2.0, undo.y + undo.height / 2.0)
  tab.finger_down(css(".preview"), x - preview.x, y - preview.y)
  tab.finger_up()
  expect board(tab) == "1 0 / 0 0*"
}

// Undo is the one button that's pressed several times running and can open a preview.
test "at any width, Apply is off to one side of Undo, so no scrolling can line them up" {
  set_time_limit(120s)
  tab = start_match()
  tap(tab, "pppp")
  tab.click("Undo")
  for width in 320..2000 by 48 {
    tab.resize(width, 800)
    undo = tab.bounding_box(css(".minor button", text: "Undo"))
    apply = tab.bounding_box("Apply correction")
    expect apply.x + apply.width <= undo.x or undo.x + undo.width <= apply.x
    expect not tab.overflows_horizontally(css(".preview button"))
  }
}

test "Undo takes back a fault at once, and then asks about a gap that's struck out" {
  tab = start_match()
  set_score(tab, "0-0, 30-15")
  choose_format(tab, "One tiebreak to 10")
  expect texts(tab, ".consequences li")
    == ["The gap to 0–0, 30–15 won’t fit, and will be struck out."]
  tab.click("Apply correction")
  expect board(tab) == "0* / 0" and texts(tab, ".call") == ["Ready? Play"]
  click_each(tab, ["Fault", "Undo"])
  expect tab.is_visible("Fault") and tab.count(css(".preview")) == 0
  tab.click("Undo")
  expect texts(tab, ".preview h2") == ["Take back the gap?"]
  click_each(tab, ["Apply correction", "Points"])
  expect tab.is_visible("No points yet. They’ll be listed here as you score them.")
}
