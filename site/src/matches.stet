// The saved matches. The address says which one is open, so Back and a reload work as usual.
import page
import router
import storage
import widgets/toasts
import ./rules/scorecard { Scorecard }
import ./rules/tennis_match { Match }

pub table Tab | label: Str {
  score       | "Score"
  points      | "Points"
  report      | "Report"
}

pub live saved = storage.records<Match>("matches")
pub live open_id = router.query("match") else ""
pub live open_tab = Tab.from_name(router.query("tab") else "") else :score

pub fn show(tab: Tab) { router.replace("?match={@open_id}&tab={tab.name}") }

pub fn add_and_open(take added: Match) {
  id = page.uuid()
  @saved.set(id, added)
  router.push("?match={id}")
}

pub fn change_open(make_change: fn(edit Match)) { @saved.change(@open_id, make_change) }

// This is for a change that was decided on while looking at `seen`, which may now be out of date.
pub fn change_seen_card(seen: Scorecard, make_change: fn(edit Scorecard)) {
  change_open(it => if it.card == seen { make_change(edit it.card) } else { warn_of_change() })
}

pub fn warn_of_change() {
  toasts.show("The match changed in another tab, so nothing was corrected.", kind: :warning)
}
