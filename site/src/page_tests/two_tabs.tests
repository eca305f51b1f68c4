// What a dialog or a question does when another tab has changed the match meanwhile.
import test_tabs { BrowserTab, css, open_tab }
import ./driver {
  board, click_each, enter_score, match_with_leftovers, open_point, open_settings,
  pick_first_server, saved_file, start_match, tap, texts,
}

with test_tabs

type Dialog = settings | editor | preview | score_form | retirement
type Meanwhile = rename | fault | strength

fn type_name(tab: BrowserTab, field: Str, name: Str) {
  open_settings(tab)
  tab.type(field, name)
}

// Returns the label of the button that would finish the change.
fn begin(tab: BrowserTab, dialog: Dialog) -> Text {
  match dialog {
    :settings => {
      type_name(tab, "Your player", "Mia Lee")
      "Save"
    }
    :editor => {
      open_point(tab, 2)
      "Remove this point"
    }
    :preview => {
      tab.click("Undo")
      "Apply correction"
    }
    :score_form => {
      tab.click("Set the score")
      enter_score(tab, "2-1")
      "Save"
    }
    :retirement => {
      click_each(tab, ["More", "A player retired"])
      "Mia retired"
    }
  }
}

test "a dialog that was left open keeps another tab's work, and is refused whole or not at all" {
  set_time_limit(120s)
  tab = start_match()
  tap(tab, "poppp")
  other = open_tab(tab.address())
  finish = begin(tab, each(:settings, :editor, :preview, :score_form, :retirement))
  meanwhile: Meanwhile = each(:fault, :rename, :strength)
  match meanwhile {
    :fault => other.click("Fault")
    :rename => {
      type_name(other, "Their opponent", "Zoë")
      other.click("Save")
    }
    :strength => other.type("Zoe’s serve strength", "70")
  }

  before = tab.stored_file(saved_file(tab))
  tab.click(finish)
  is_refused = tab.is_visible("The match changed in another tab, so nothing was corrected.")
  expect is_refused == (tab.stored_file(saved_file(tab)) == before)
  expect match meanwhile {
    :fault => other.is_visible("Second serve")
    :rename => texts(other, ".scoreboard .side-opponent .name") == ["Zoë"]
    :strength => texts(other, ".strength b") == ["55%", "70%"]
  }
}

test "a preview can't overwrite a point that another tab scored meanwhile" {
  tab = start_match()
  tap(tab, "pppp")
  tab.click("Undo")
  other = open_tab(tab.address())
  tap(other, "o")
  tab.click("Apply correction")
  expect tab.is_visible("The match changed in another tab, so nothing was corrected.")
  expect board(tab) == "1 0 / 0 15*" and board(other) == board(tab)
}

test "a point that another tab has taken back can't be corrected" {
  tab = start_match()
  tap(tab, "po")
  other = open_tab(tab.address())
  open_point(tab, 2)
  other.click("Undo")
  tab.click("Remove this point")
  expect tab.is_visible("The match changed in another tab, so nothing was corrected.")
  expect texts(tab, ".game b") == ["15–0"]
}

test "a yes doesn't discard leftovers that another tab has added since the question" {
  tab = match_with_leftovers()
  tab.click("Discard leftovers")
  other = open_tab(tab.address())
  open_point(other, 11)
  other.click("Add a point before it for Mia")
  tab.click("Discard")
  expect tab.is_visible("The match changed in another tab, so nothing was corrected.")
  expect texts(tab, ".leftovers .winner") == ["Mia", "Zoe", "Zoe"]
}

test "a form that was left open can't undo another tab's change of first server" {
  tab = start_match()
  other = open_tab(tab.address())
  open_settings(tab)
  pick_first_server(other, :opponent)
  other.click("Save")
  tab.click("Save")
  expect tab.is_visible("The match changed in another tab, so nothing was corrected.")
  expect board(tab) == "0 0 / 0 0*"
}

test "a form that was left open can't undo another tab's change of name" {
  tab = start_match()
  other = open_tab(tab.address())
  for it in [tab, other] { open_settings(it) }
  other.type("Their opponent", "Zoë Smith")
  other.click("Save")
  tab.click("Save")
  expect texts(tab, "h1") == ["Mia v Zoë Smith"]
}

test "another tab's new name refuses the form of names, but no other dialog" {
  set_time_limit(120s)
  tab = start_match()
  tap(tab, "poppp")
  other = open_tab(tab.address())
  dialog: Dialog = each(:settings, :editor, :preview, :score_form, :retirement)
  finish = begin(tab, dialog)
  type_name(other, "Their opponent", "Zoë")
  other.click("Save")
  tab.click(finish)
  expect tab.is_visible("The match changed in another tab, so nothing was corrected.")
    == (dialog == :settings)
  expect tab.count(css("dialog[open]")) == 0
}
