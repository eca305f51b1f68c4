import icons { Icon }
import widgets/menus
import widgets/toasts
import ../rules/tennis_match { Match }
import ../voice

action copy_summary(summary: Text) {
  skip if running

  if await Clipboard.write(summary) {
    toasts.show("The summary is copied.", kind: :success)
  } else {
    toasts.show("This browser wouldn’t copy it.", kind: :error)
  }
}

pub view MatchHeader(current: Match, summary: Str, can_retire: Bool, on.settings, on.retire) {
  title = "{current.names.as_shown(:player)} v {current.names.as_shown(:opponent)}"

  <title>"{title} · Tennis Point by Point"</title>
  <header>
    <a class="button ghost icon" href="?" aria-label="All matches" data-tip="All matches">
      <Icon name={icons.arrow_left}/>
    </a>
    <hgroup>
      <h1 class="one-line">{title}</h1>
      <p class="one-line">{current.card.setup.format.label()}</p>
    </hgroup>
    <button
      class="ghost icon"
      aria-label="Call the score aloud"
      data-tip="Call the score aloud"
      aria-pressed={voice.is_on}
      on.click={voice.toggle()}
    >
      <Icon name={if voice.is_on { icons.volume_2 } else { icons.volume_x }}/>
    </button>
    <menus.Menu class="ghost icon" aria-label="More">
      view label() { <Icon name={icons.ellipsis}/> }
      <menus.MenuItem on.click={on.settings()}>"Change names or format"</menus.MenuItem>
      <menus.MenuItem on.click={copy_summary(summary)}>"Copy a summary"</menus.MenuItem>
      if can_retire {
        <menus.MenuItem on.click={on.retire()}>"A player retired"</menus.MenuItem>
      }
    </menus.Menu>
  </header>
}
