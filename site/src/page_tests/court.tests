import test_tabs { BrowserTab, css }
import ./driver { start_match, style, tap }

with test_tabs

fn ends(tab: BrowserTab) -> Text? { tab.attribute(css(".court > svg"), "aria-label") }

// The top left corner of the box that the serve has to land in.
fn target(tab: BrowserTab) -> Text {
  ["x", "y"].filter_map(name => tab.attribute(css(".target"), name)).join(" ")
}

test "the court follows the ends, and the box that's served to" {
  tab = start_match()
  expect ends(tab) == "Mia is on the left, and Zoe is on the right"
  expect target(tab) == "0 -13.5" and tab.count(css(".figure.side-player .ball")) == 1
  expect style(tab, ".figure.side-player").contains("-42px 7px")
  tap(tab, "p")
  expect target(tab) == "0 0"
  tap(tab, "ppp")
  expect ends(tab) == "Zoe is on the left, and Mia is on the right"
  expect target(tab) == "0 -13.5" and tab.count(css(".figure.side-opponent .ball")) == 1
  tap(tab, "pppp")
  expect ends(tab) == "Zoe is on the left, and Mia is on the right"
  expect target(tab) == "-21 0"
  expect style(tab, ".figure.side-player").contains(" 42px -7px")
  tab.click("Flip the court to match your view")
  expect ends(tab) == "Mia is on the left, and Zoe is on the right"
}

test "no box is marked for a deciding point, since the receiver chooses" {
  tab = start_match(format: "Fast4")
  tap(tab, "pppooo")
  expect tab.texts(css(".instructions span")) == ["Zoe picks the side"]
  expect tab.count(css(".target")) == 0
}
