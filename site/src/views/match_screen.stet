import icons { Icon }
import ../rules/tennis_match { Match }
import ./scoring { Scoring }

pub view MatchScreen(current: Match) {
  live timeline = current.card.timeline()
  live title = "{current.names.player} v {current.names.opponent}"

  <title>"{@title} · Tennis Point by Point"</title>
  <main>
    <header>
      <a class="button ghost icon" href="?" aria-label="All matches">
        <Icon name={icons.arrow_left}/>
      </a>
      <hgroup>
        <h1 class="one-line">{@title}</h1>
        <p class="one-line">{current.card.setup.format.label()}</p>
      </hgroup>
    </header>
    <Scoring current={current} timeline={@timeline}/>
  </main>
}
