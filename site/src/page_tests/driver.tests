// Steps that the page tests share. Mia is the player and Zoe the opponent, and Mia serves first.
import test_tabs { BrowserTab, css, open_tab }
import ../rules/helpers { names, sides }

pub fn start_match(format: Str = "Best of three sets") -> BrowserTab {
  tab = open_tab("/")
  tab.type("Your player", "Mia")
  tab.type("Their opponent", "Zoe")
  tab.type("Format", format)
  tab.click("Start scoring")
  tab
}

pub fn tap(tab: BrowserTab, letters: Str) {
  for side in sides(letters) { tab.click("Point to {names.get(side)}") }
}

// Reads a scoreboard as "6 1 30* / 4 0 15", where the star marks the server.
pub fn board(tab: BrowserTab, within: Str = ".scoring") -> Text {
  ["player", "opponent"]
    .map(side => {
      row = "{within} .scoreboard .side-{side}"
      tab.texts(css("{row} b")).join(" ") + "*".repeat(tab.count(css("{row} .ball")))
    })
    .join(" / ")
}

pub fn texts(tab: BrowserTab, selector: Str) -> List<Text> { tab.texts(css(selector)) }

pub fn style(tab: BrowserTab, selector: Str) -> Text {
  tab.attribute(css(selector), "style") else ""
}

// Where the open match is stored.
pub fn saved_file(tab: BrowserTab) -> Text {
  "matches/{tab.address().cut('&').0.cut('=').1 else panic("no match is open")}"
}
