import random
import test_tabs { BrowserTab, css, open_tab, wait }
import ./driver { click_each, start_match, tap, texts }

with test_tabs

const slider = "Mia’s serve strength"

fn sample_report(width: Int = 390, height: Int = 844) -> BrowserTab {
  tab = open_tab("/")
  tab.resize(width, height)
  tab.click("Explore this sample match")
  tab
}

// Scrolls until Mia's slider is this far down the screen, or as near as the page allows.
fn scroll_slider_to(tab: BrowserTab, top: F64) {
  tab.hover(slider)
  tab.scroll_by(slider, 0.0, tab.bounding_box(slider).y - top)
}

// How far along Mia's slider its knob is at this strength. The knob is 16 pixels wide.
fn knob_at(tab: BrowserTab, strength: Int) -> F64 {
  8.0 + (tab.bounding_box(slider).width - 16.0) * F64(strength - 20) / 70.0
}

// Returns how far the page moved.
fn swipe_slider(tab: BrowserTab, from: Int, down: F64) -> F64 {
  scroll_slider_to(tab, 410.0)
  (across, top) = (knob_at(tab, from), tab.bounding_box(slider).y)
  tab.finger_down(slider, across, 12.0)
  tab.finger_move(slider, across, 12.0 + down)
  tab.finger_up()
  tab.bounding_box(slider).y - top
}

test "a swipe down from a slider scrolls, and leaves the strengths and the chance alone" {
  set_time_limit(120s)
  tab = start_match()
  tab.resize(390, 844)
  tap(tab, "ppppo")
  for from in [88, 55] {
    expect swipe_slider(tab, from, 100.0) > 50.0
    expect tab.value(slider) == "55"
    for _ in 0..2 {
      expect texts(tab, ".strength b, .chances b") == ["53%", "47%", "55%", "55%"]
      tab.reload()
    }
  }
}

test "a swipe up from a slider leaves the report as it was" {
  set_time_limit(120s)
  tab = sample_report()
  turns = texts(tab, ".turns li")
  for from in [88, 55] {
    moved = swipe_slider(tab, from, -150.0)
    expect tab.has_text(css(".story header"), "came back from a chance of 6%")
    expect texts(tab, ".turns li") == turns and turns.size == 5 and moved < -50.0
  }
}

test "a sideways drag, a tap, the mouse and the arrow keys each set a strength" {
  set_time_limit(120s)
  tab = start_match()
  tab.resize(390, 844)
  scroll_slider_to(tab, 410.0)
  tab.finger_down(slider, knob_at(tab, 55), 12.0)
  tab.finger_move(slider, knob_at(tab, 40), 20.0)
  expect texts(tab, ".strength b") == ["40%", "55%"]
  tab.finger_up()
  expect texts(tab, ".strength b") == ["40%", "55%"]

  tab.finger_down(slider, knob_at(tab, 70), 12.0)
  tab.finger_up()
  expect texts(tab, ".strength b") == ["70%", "55%"] and tab.value(slider) == "70"

  // Neither of these is held up by a swipe that came before it.
  _ = swipe_slider(tab, 70, 40.0)
  tab.press_in(slider, "right")
  expect texts(tab, ".strength b") == ["71%", "55%"]
  _ = swipe_slider(tab, 71, 40.0)
  tab.point_at(slider, knob_at(tab, 71), 12.0)
  tab.pointer_down()
  tab.point_at(slider, knob_at(tab, 30), 12.0)
  tab.pointer_up()
  tab.reload()
  expect texts(tab, ".strength b") == ["30%", "55%"]
}

test "a drag that the browser takes over is put back" {
  set_time_limit(120s)
  tab = sample_report()
  tab.press_in(slider, "right")
  tab.finger_down(slider, knob_at(tab, 56), 12.0)
  tab.finger_move(slider, knob_at(tab, 70), 12.0)
  expect texts(tab, ".strength b") == ["70%", "55%"]
  tab.cancel_touch()
  expect texts(tab, ".strength b") == ["56%", "55%"] and tab.value(slider) == "56"
}

test "a second finger that lands on a slider while the page is scrolling sets nothing" {
  set_time_limit(120s)
  tab = sample_report()
  scroll_slider_to(tab, 410.0)
  name = css(".strength.side-opponent span")
  tab.finger_down(name, 10.0, 10.0)
  tab.finger_move(name, 10.0, 60.0)
  tab.finger_down(slider, knob_at(tab, 88), 12.0, finger: 2)
  if each(false, true) { tab.finger_move(slider, knob_at(tab, 30), 12.0, finger: 2) }
  for finger in [2, 1] { tab.finger_up(finger: finger) }
  expect texts(tab, ".strength b") == ["55%", "55%"] and tab.value(slider) == "55"
}

test "on the report a slider stays put while it's dragged, and the report follows it" {
  set_time_limit(120s)
  (is_touch, width, height) = each((true, 390, 844), (false, 1200, 800))
  tab = sample_report(width: width, height: height)
  first_report = texts(tab, ".story header, .turns li, .big-points")
  scroll_slider_to(tab, F64(height) / 2.0)
  top = tab.bounding_box(slider).y
  if is_touch {
    tab.finger_down(slider, knob_at(tab, 55), 12.0)
  } else {
    tab.point_at(slider, knob_at(tab, 55), 12.0)
    tab.pointer_down()
  }

  for strength in reverse 40..55 {
    across = knob_at(tab, strength)
    if is_touch {
      tab.finger_move(slider, across, 12.0)
    } else {
      tab.point_at(slider, across, 12.0)
    }

    expect (tab.bounding_box(slider).y - top).abs() <= 2.0
  }

  report = texts(tab, ".story header, .turns li, .big-points")
  if is_touch { tab.finger_up() } else { tab.pointer_up() }
  wait(1s)
  expect (tab.bounding_box(slider).y - top).abs() <= 2.0
  tab.reload()
  expect texts(tab, ".strength b") == ["40%", "55%"]
  expect texts(tab, ".story header, .turns li, .big-points") == report and report != first_report
}

test "no strength moves a slider, on any tab or screen, even where the page can't scroll" {
  set_time_limit(180s)
  (screen, width, height) =
    each(("Report", 320, 640), ("Report", 900, 700), ("Report", 1000, 3000), ("Score", 360, 640))
  tab = sample_report(width: width, height: height)

  // The chances take more room while a match is unfinished.
  if screen == "Score" { click_each(tab, ["Score", "Undo", "Apply correction"]) }

  var rng = random.new(1)
  for top in [40, height / 2, height - 60] {
    scroll_slider_to(tab, F64(top))
    for label in [slider, "Zoe’s serve strength"] {
      tab.focus(label)
      place = tab.bounding_box(label)
      for _ in 0..4 {
        tab.press_in(label, rng.choice(["home", "end", "pageup", "pagedown"]) else panic("no keys"))
        expect (tab.bounding_box(label).y - place.y).abs() <= 2.0
      }
    }
  }
}
