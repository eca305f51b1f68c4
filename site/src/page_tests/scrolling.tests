// Scrolling never changes a match, wherever the finger lands.
import random
import test_tabs { BoundingBox, BrowserTab, TestFile, css }
import ./driver { saved_file, start_match, tap, texts }

with test_tabs

// What's saved, and what any sliders show of it.
fn match_state(tab: BrowserTab) -> (TestFile?, List<Text>) {
  labels = ["Mia’s serve strength", "Zoe’s serve strength"].filter(label => tab.is_visible(label))
  (tab.stored_file(saved_file(tab)), labels.map(it => tab.value(it)) + texts(tab, ".strength b"))
}

// The finger lands anywhere in `box`, whose place is measured from the top of the page. It may
// wobble sideways, slant almost as far as a diagonal, and veer off once the page is moving.
fn expect_harmless_swipe(tab: BrowserTab, box: BoundingBox, edit rng: random.Rng) {
  (page, before) = (css("html"), match_state(tab))
  (x, y) = (box.x + box.width * rng.float(), box.y + box.height * rng.float())
  down = if rng.chance(0.5) { 40.0 } else { -40.0 }
  path = [(rng.between(-10, 10), 0.0), (rng.between(-30, 30), down), (rng.between(-80, 80), down)]

  tab.scroll_by(page, 0.0, tab.bounding_box(page).y + y - 420.0)
  tab.finger_down(page, x, y)
  expect match_state(tab) == before
  for (across, along) in path {
    tab.finger_move(page, (x + F64(across)).clamp(1.0, 389.0), y + along)
    expect match_state(tab) == before
  }

  tab.finger_up()
  expect match_state(tab) == before
}

test "no swipe up or down changes a match, even for a moment, from any control on any tab" {
  set_time_limit(180s)
  tab = start_match()
  tab.resize(390, 844)
  tap(tab, "ppppo")
  tab.click(each("Score", "Points", "Report"))
  var rng = random.new(1)
  for (controls, swipes) in [(".part :is(button, .plot)", 1), (".part input", 4)] {
    if tab.count(css(controls)) == 0 { continue }
    top = tab.bounding_box(css("html")).y
    for box in tab.bounding_boxes(css(controls)).map(it => BoundingBox { ..it, y: it.y - top }) {
      for _ in 0..swipes { expect_harmless_swipe(tab, box, edit rng) }
    }
  }
}
