import site
import widgets/dialog
import widgets/toasts
import widgets/tooltips
import ./matches
import ./rules/scorecard { Scorecard }
import ./screen_lock
import ./views/home { Home }
import ./views/match_screen { MatchScreen }
import ./voice { BrowserVoice, Voice }

// Many courts have no signal, so the page is kept for use offline.
const config = site.Config { base: "./", offline: site.Offline { files: ["ball.svg"] } }

with Voice = BrowserVoice {}

claim before Scorecard.discard_leftovers() { dialog.confirm returned true }
claim before matches.delete(_) { dialog.confirm returned true }

view Page() {
  if matches.all.get(matches.open_id) is some(current) {
    <MatchScreen key={matches.open_id} current={current}/>
  } else if not matches.is_loading {
    <Home/>
  }
  <dialog.ConfirmDialog/>
  <toasts.ToastList/>
  <tooltips.Tooltips/>
}
