import test_tabs { BrowserTab, css, open_tab }
import ./driver {
  click_each, enter_score, open_point, open_settings, saved_file, start_match, tap, texts,
}

with test_tabs

type Dialog = settings | editor | preview | score_form | retirement
type Meanwhile = rename | fault | strength

fn type_name(tab: BrowserTab, field: Str, name: Str) {
  open_settings(tab)
  tab.type(field, name)
}

// Returns the label of the button that would finish the change.
fn begin(tab: BrowserTab, dialog: Dialog) -> Text {
  match dialog {
    :settings => {
      type_name(tab, "Your player", "Mia Lee")
      "Save"
    }
    :editor => {
      open_point(tab, 2)
      "Remove this point"
    }
    :preview => {
      tab.click("Undo")
      "Apply correction"
    }
    :score_form => {
      tab.click("Set the score")
      enter_score(tab, "2-1")
      "Save"
    }
    :retirement => {
      click_each(tab, ["More", "A player retired"])
      "Mia retired"
    }
  }
}

test "a dialog that was left open keeps another tab's work, and is refused whole or not at all" {
  set_time_limit(120s)
  tab = start_match()
  tap(tab, "poppp")
  other = open_tab(tab.address())
  finish = begin(tab, each(:settings, :editor, :preview, :score_form, :retirement))
  meanwhile: Meanwhile = each(:fault, :rename, :strength)
  match meanwhile {
    :fault => other.click("Fault")
    :rename => {
      type_name(other, "Their opponent", "Zoë")
      other.click("Save")
    }
    :strength => other.type("Zoe’s serve strength", "70")
  }

  before = tab.stored_file(saved_file(tab))
  tab.click(finish)
  is_refused = tab.is_visible("The match changed in another tab, so nothing was corrected.")
  expect is_refused == (tab.stored_file(saved_file(tab)) == before)
  expect match meanwhile {
    :fault => other.is_visible("Second serve")
    :rename => texts(other, ".scoreboard .side-opponent .name") == ["Zoë"]
    :strength => texts(other, ".strength b") == ["55%", "70%"]
  }
}
