// The saved matches. The address says which one is open, so Back and a reload work as usual.
import page
import router
import storage
import widgets/dialog
import ./rules/sample { sample_match }
import ./rules/tennis_match { Match }

pub const sample_id = "sample"

pub table Tab | label: Str {
  score       | "Score"
  points      | "Points"
  report      | "Report"
}

// This is private so that no view can remove or replace a match without going through `delete`.
live saved = storage.records<Match>("matches")
pub live all = @saved.all
pub live is_loading = @saved.is_loading
pub live has_unreadable = @saved.is_unavailable or not @saved.unreadable.is_empty()
pub live open_id = router.query("match") else ""
pub live open_tab = Tab.from_name(router.query("tab") else "") else :score

pub fn address(id: Str, tab: Tab) -> Href { "?match={id}&tab={tab.name}" }

pub fn show(tab: Tab) { router.replace(address(@open_id, tab)) }

pub fn add_and_open(take added: Match) {
  id = page.uuid()
  @saved.set(id, added)
  router.push(address(id, :score))
}

// The sample can be changed like any other match, so putting it back is a deletion.
pub action open_sample() {
  skip if running

  if @saved.all.get(sample_id) is some(sample) and sample != sample_match(sample.started) {
    if not await dialog.confirm(
      "Reset the sample match?",
      detail: "Your changes to it will be lost. To keep them, open it under “Your matches”.",
      accept: "Reset",
      is_destructive: true,
    ) {
      return
    }

    delete(sample_id)
  }

  if not @saved.all.has(sample_id) { @saved.set(sample_id, sample_match(Clock.now())) }
  router.push(address(sample_id, :report))
}

pub fn delete(id: Str) { @saved.remove(id) }

pub fn change_open(make_change: fn(edit Match)) { @saved.change(@open_id, make_change) }
