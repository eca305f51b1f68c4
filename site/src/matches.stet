// The saved matches. The address says which one is open, so Back and a reload work as usual.
import page
import router
import storage
import ./rules/tennis_match { Match }

pub live saved = storage.records<Match>("matches")
pub live open_id = router.query("match") else ""

pub fn add_and_open(take added: Match) {
  id = page.uuid()
  @saved.set(id, added)
  router.push("?match={id}")
}

pub fn change_open(make_change: fn(edit Match)) { @saved.change(@open_id, make_change) }
