// One match, with its tabs.
import widgets/shortcuts
import widgets/tabs
import ../analysis { analysis_of }
import ../edits
import ../keys
import ../matches { Tab }
import ../rules/entry { Entry, left_over_text }
import ../rules/odds { Odds }
import ../rules/story
import ../rules/tennis_match { Match }
import ../rules/timeline { Timeline }
import ../rules/weights { Weighed }
import ./chances { Chances, Strengths }
import ./chart { Chart }
import ./match_dialog { MatchDialog, match_dialogs }
import ./match_header { MatchHeader }
import ./point_log { PointLog }
import ./report { Report }
import ./scoring { Scoring }

pub view MatchScreen(current: Match) {
  live dialogs = match_dialogs()
  live analysis = analysis_of(current)
  live keyboard = keys.scoring_keys(current.names, on.undo: undo())

  fn undo() { @dialogs.close_or_preview(edits.undo(current.card)) }

  (card, names) = (current.card, current.names)
  (timeline, odds, points) = (@analysis.timeline, @analysis.odds, @analysis.points)

  <main on.keydown={@keyboard.press(event)}>
    <MatchHeader
      current={current}
      summary={story.summary(timeline, points, odds, names)}
      can_retire={not timeline.standing.is_decided()}
      on.settings={@dialogs.show(:settings(current))}
      on.retire={@dialogs.show(:retirement(card))}
    />
    <tabs.Tabs
      id="parts"
      aria-label="Parts of the match"
      items={Tab.all}
      selected={matches.open_tab}
      on.select={matches.show(value)}
    >
      view label(tab) { {tab.label} }
    </tabs.Tabs>
    <tabs.Panel id="parts" class="part">
      if matches.open_tab != :points { <LeftoverNotice leftovers={card.leftovers()}/> }
      match matches.open_tab {
        :score => <Courtside current={current} timeline={timeline} odds={odds} points={points}>
          <Scoring
            current={current}
            timeline={timeline}
            on.correct={@dialogs.correct(card, value)}
            on.undo={undo()}
            on.set_score={@dialogs.show(:set_score(card))}
          />
        </Courtside>
        :points => <PointLog
          card={card}
          timeline={timeline}
          names={names}
          on.open={@dialogs.show(:entry(card, value))}
        />
        :report => <Report current={current} timeline={timeline} points={points} odds={odds}/>
      }
    </tabs.Panel>
    <MatchDialog dialogs={@dialogs} names={names}/>
  </main>
}

// The children are the scoring controls, and the estimates go beside them or below.
view Courtside(
  current: Match,
  timeline: Timeline,
  odds: Odds,
  points: [Weighed],
  children: view(),
) {
  <div class="two-columns">
    children()
    <div class="column">
      <section class="panel">
        <h2>"Chance of winning"</h2>
        <Chances standing={timeline.standing} odds={odds} names={current.names}/>
        <Chart
          points={points}
          gaps={timeline.unseen_stretches()}
          numbered={[]}
          names={current.names}
        />
      </section>
      <Strengths strengths={current.strengths} names={current.names}/>
    </div>
    <shortcuts.Sheet class="keys" commands={keys.commands(current.names)}/>
  </div>
}

view LeftoverNotice(leftovers: [Entry]) {
  if not leftovers.is_empty() {
    <p class="alert warning">
      <span>"{left_over_text(leftovers)} after the match."</span>
      <button class="small" on.click={matches.show(:points)}>"Review"</button>
    </p>
  }
}
