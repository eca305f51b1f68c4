// Steps that the page tests share. Mia is the player and Zoe the opponent, and Mia serves first.
import test_tabs { BrowserTab, css, open_tab }
import ../rules/helpers { names, sides }
import ../rules/side { Side }

pub fn start_match(format: Str = "Best of three sets") -> BrowserTab {
  tab = open_tab("/")
  tab.type("Your player", "Mia")
  tab.type("Their opponent", "Zoe")
  tab.type("Format", format)
  tab.click("Start scoring")
  tab
}

pub fn click_each(tab: BrowserTab, targets: [Str]) {
  for target in targets { tab.click(target) }
}

pub fn tap(tab: BrowserTab, letters: Str) {
  for side in sides(letters) { tab.click("Point to {names.as_shown(side)}") }
}

fn pick_counts(tab: BrowserTab, label: Str, counts: Str) {
  for i, count in counts.split('-').list() {
    tab.click("{label}, {names.as_shown(Side.all[i])}: {count}")
  }
}

// Fills in the open form with a score such as "6-4 2-1", "2-1, 30-15" or "6-6, tiebreak 3-2".
pub fn enter_score(tab: BrowserTab, score: Str) {
  for i, part in score.split_text(", ").list() {
    if part.strip_prefix("tiebreak ") is some(counts) {
      pick_counts(tab, "Tiebreak points", counts)
    } else if i > 0 {
      pick_counts(tab, "Points in this game", part)
    } else {
      for set, games in part.split(' ').list() { pick_counts(tab, "Set {set + 1} games", games) }
    }
  }
}

pub fn set_score(tab: BrowserTab, score: Str) {
  tab.click("Set the score")
  enter_score(tab, score)
  tab.click("Save")
}

pub fn retire(tab: BrowserTab, name: Str) {
  click_each(tab, ["More", "A player retired", "{name} retired"])
}

pub fn open_point(tab: BrowserTab, number: Int) {
  click_each(tab, ["Points", css("#point-{number}")])
}

// The log has to have just one gap.
pub fn open_gap(tab: BrowserTab) { click_each(tab, ["Points", css(".gap-chip")]) }

pub fn open_settings(tab: BrowserTab) { click_each(tab, ["More", "Change names or format"]) }

pub fn pick_first_server(tab: BrowserTab, side: Side) {
  open_settings(tab)
  tab.click(css(".pick.side-{side.name}"))
}

pub fn choose_format(tab: BrowserTab, format: Str) {
  open_settings(tab)
  tab.type("Format", format)
  tab.click("Save")
}

// Reads a scoreboard as "6 1 30* / 4 0 15", where the star marks the server.
pub fn board(tab: BrowserTab, within: Str = ".scoring") -> Text {
  ["player", "opponent"]
    .map(side => {
      row = "{within} .scoreboard .side-{side}"
      tab.texts(css("{row} b")).join(" ") + "*".repeat(tab.count(css("{row} .ball")))
    })
    .join(" / ")
}

pub fn texts(tab: BrowserTab, selector: Str) -> List<Text> { tab.texts(css(selector)) }

// Reads each row of a panel's table as "Aces | 1 | 0".
pub fn rows(tab: BrowserTab, panel: Str, columns: Size) -> List<Text> {
  texts(tab, "{panel} td").chunks(columns).map(cells => cells.join(" | "))
}

pub fn style(tab: BrowserTab, selector: Str) -> Text {
  tab.attribute(css(selector), "style") else ""
}

// Where the open match is stored.
pub fn saved_file(tab: BrowserTab) -> Text {
  "matches/{tab.address().cut('&').0.cut('=').1 else panic("no match is open")}"
}

// Mia leads a tiebreak 9-2, and then a missed point of hers turns out to have won it 10-0.
pub fn match_with_leftovers() -> BrowserTab {
  tab = start_match(format: "One tiebreak to 10")
  tap(tab, "ppppppppp oo")
  open_point(tab, 1)
  tab.click("Add a point before it for Mia")
  expect tab.is_visible("2 points are left over, and kept for review.")
  tab.click("Apply correction")
  tab
}
