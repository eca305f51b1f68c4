import icons { Icon }
import locale
import widgets/dialog
import ../matches
import ../rules/direction { unmarked }
import ../rules/story
import ../rules/tennis_match { Match }

pub view MatchList() {
  live newest_first =
    matches.all.map((id, it) => (id, it)).sorted_by(((id, it)) => (-it.started.ms(), id))

  <section class="panel saved" tabindex="-1">
    <h2>"Your matches"</h2>
    <ul>
      for (id, saved) in @newest_first key id { <MatchRow id={id} saved={saved}/> }
    </ul>
  </section>
}

view MatchRow(id: Str, saved: Match) {
  live standing = saved.card.timeline().standing
  live headline = story.headline(@standing, saved.names)

  action ask_to_delete() {
    skip if running

    if await dialog.confirm(
      "Delete this match?",
      detail: @headline,
      accept: "Delete",
      is_destructive: true,
    ) {
      matches.delete(id)
    }
  }

  tab: matches.Tab = if @standing.is_decided() { :report } else { :score }
  day = if id == matches.sample_id { "Sample match" } else { locale.moment_date(saved.started) }

  <li>
    <a href={matches.address(id, tab)}>
      <b>{@headline}</b>
      <small>"{day} · {saved.card.setup.format.label()}"</small>
    </a>
    if tab == :score { <span class="badge success">"In play"</span> }
    <button class="ghost icon" aria-label="Delete {unmarked(@headline)}" on.click={ask_to_delete()}>
      <Icon name={icons.trash_2}/>
    </button>
  </li>
}
