import test_tabs { css }
import ../voice { Voice }
import ./driver { board, click_each, open_settings, saved_file, start_match, tap }

data SilentVoice {}

SilentVoice is Voice {
  fn say(self, _words: Str) {}
}

test "the score is called aloud only while that's switched on"
    with test_tabs, Voice = SilentVoice {} {
  tab = start_match()
  tap(tab, "ppp")
  tab.click("Call the score aloud")
  tab.click("Fault")
  tap(tab, "p")
  tab.click("Winner")
  tab.click("Call the score aloud")
  tap(tab, "p")
  expect Voice.say.calls.map(call => call.args.words)
    == ["Forty love", "Second serve", "Game Mia. 1 0 Mia. Change ends. Zoe to serve"]
}

test "keys score once for each press, and only on the scoring tab" with test_tabs {
  tab = start_match()
  for key in ["u", "1", "f", "f", "2", "2", "u"] { tab.press(key) }
  expect board(tab) == "0 15* / 0 30"
  tab.key_down("1")
  tab.key_repeat("1")
  tab.key_up("1")
  tab.click("Points")
  tab.press("1")
  tab.click("Score")
  expect board(tab) == "0 30* / 0 30"
}

test "keys do nothing behind a preview" with test_tabs {
  tab = start_match()
  for key in ["1", "1", "1", "1", "u", "2", "u", "escape"] { tab.press(key) }
  expect board(tab) == "1 0 / 0 0*"
}

test "on a phone, a change of ends before a match tiebreak can be read" with test_tabs {
  tab = start_match(format: "Short sets")
  tab.resize(360, 640)
  for key in ("1".repeat(20) + "2".repeat(16)).chars { tab.press("{key}") }
  expect tab.texts(css(".instructions > *")) == ["Change ends", "Tiebreak to 10", "Zoe to serve"]
  expect not tab.overflows_horizontally(css(".instructions *"))
}

test "with the longest names, only a name is ever cut from an instruction" with test_tabs {
  set_time_limit(120s)
  tab = test_tabs.open_tab("/")
  tab.resize(360, 640)
  tab.type("Your player", "Alexandra Wojciechowska")
  tab.type("Their opponent", "Anastasia Pavlyuchenkova")
  tab.type("Format", "Short sets")
  click_each(tab, ["Adjust the rules", "No-ad games", "Start scoring"])

  // This has a deciding point, changes of ends, and a match tiebreak that begins with one.
  for key in ("222" + "1".repeat(20) + "2".repeat(17)).chars {
    tab.press("{key}")
    expect not tab.overflows_horizontally(css(".umpire, .instructions :not(.name)"))
  }
}

test "a right-to-left name is saved, edited, spoken and labeled as it was typed"
    with test_tabs, Voice = SilentVoice {} {
  name = "נועה כהן"
  tab = test_tabs.open_tab("/")
  tab.type("Their opponent", name)
  tab.click("Start scoring")
  for _ in 0..4 { tab.click("Point to {name}") }
  expect tab.texts(css(".court text")) == ["P", "נ"] and tab.count(css(".point .long")) == 0
  tab.click("Call the score aloud")
  open_settings(tab)
  expect Voice.say.calls.map(call => call.args.words)
    == ["Game {name}. 1 0 {name}. Change ends. {name} to serve"]
  expect tab.value("Their opponent") == name
  tab.click("Save")
  saved = tab.stored_file(saved_file(tab)) else panic("nothing is saved")
  expect saved.text().starts_with(`{"names":{"player":"Player","opponent":"` + name + `"},`)
}
