// One match, with its tabs. Every correction comes through here, whichever tab it starts from.
import widgets/shortcuts
import widgets/tabs
import ../edits
import ../keys
import ../matches { Tab }
import ../rules/correction { Correction }
import ../rules/entry { Entry, left_over_text }
import ../rules/odds { Odds }
import ../rules/scorecard { Preview, Scorecard }
import ../rules/story
import ../rules/tennis_match { Match }
import ../rules/timeline { Timeline }
import ../rules/weights { Weighed, weigh }
import ./chances { Chances, Strengths }
import ./chart { Chart }
import ./gap_editor { GapAdder, GapEditor }
import ./match_header { MatchHeader }
import ./point_editor { PointEditor }
import ./point_log { PointLog }
import ./preview_dialog { PreviewDialog }
import ./report { Report }
import ./retirement { RetirementEditor, RetirementForm }
import ./score_form { ScoreForm }
import ./scoring { Scoring }
import ./settings { Settings }

// A dialog keeps what it was opened on, since another tab may change the saved match.
type OpenDialog =
  | entry(Scorecard, Size)
  | new_gap(Scorecard, Size)
  | preview(Preview)
  | retirement(Scorecard)
  | settings(Match)
  | set_score(Scorecard)

pub view MatchScreen(current: Match) {
  var open_dialog: OpenDialog? = none
  var listener = shortcuts.Listener()
  live timeline = current.card.timeline()

  // The odds are slow to work out, so they follow just these two values and not every point.
  live format = current.card.setup.format
  live strengths = current.strengths
  live odds = Odds(@format, @strengths)
  live points = weigh(@timeline.plays, @odds)

  fn close() { @open_dialog = none }

  fn close_or_preview(preview: Preview?) {
    @open_dialog = preview.map(it => OpenDialog.preview(it))
  }

  fn correct(seen: Scorecard, correction: Correction) {
    close_or_preview(edits.correct(seen, correction))
  }

  fn undo() { close_or_preview(edits.undo(current.card)) }

  fn press(key: KeyEvent) {
    if key.repeat or matches.open_tab != :score { return }
    pressed = @listener.press(key, keys.commands(current.names)) else return
    match pressed {
      :award(side) => matches.change_open(it => it.card.award(side))
      :fault => matches.change_open(it => it.card.fault())
      :undo => undo()
    }
  }

  (card, names) = (current.card, current.names)

  <main on.keydown={press(event)}>
    <MatchHeader
      current={current}
      summary={story.summary(@timeline, @points, @odds, names)}
      can_retire={not @timeline.standing.is_decided()}
      on.settings={@open_dialog = :settings(current)}
      on.retire={@open_dialog = :retirement(card)}
    />
    <tabs.Tabs
      id="parts"
      aria-label="Parts of the match"
      items={Tab.all}
      selected={matches.open_tab}
      on.select={matches.show(value)}
    >
      view label(tab) { {tab.label} }
    </tabs.Tabs>
    <tabs.Panel id="parts" class="part">
      if matches.open_tab != :points { <LeftoverNotice leftovers={card.leftovers()}/> }
      match matches.open_tab {
        :score => <Courtside current={current} timeline={@timeline} odds={@odds} points={@points}>
          <Scoring
            current={current}
            timeline={@timeline}
            on.correct={correct(card, value)}
            on.undo={undo()}
            on.set_score={@open_dialog = :set_score(card)}
          />
        </Courtside>
        :points => <PointLog
          card={card}
          timeline={@timeline}
          names={names}
          on.open={@open_dialog = :entry(card, value)}
        />
        :report => <Report current={current} timeline={@timeline} points={@points} odds={@odds}/>
      }
    </tabs.Panel>
    match @open_dialog {
      some(:entry(seen, at)) => match seen.entries[at] {
        :point(point) => <PointEditor
          card={seen}
          at={at}
          point={point}
          names={names}
          on.correct={correct(seen, value)}
          on.add_gap={@open_dialog = :new_gap(seen, at)}
          on.close={close()}
        />
        :gap(gap) => <GapEditor
          card={seen}
          at={at}
          gap={gap}
          names={names}
          on.correct={correct(seen, value)}
          on.close={close()}
        />
        :retirement(retirement) => <RetirementEditor
          name={names.get(retirement.side)}
          on.remove={correct(seen, :remove(at))}
          on.close={close()}
        />
      }
      some(:new_gap(seen, at)) => <GapAdder
        card={seen}
        at={at}
        names={names}
        on.correct={correct(seen, value)}
        on.close={close()}
      />
      some(:preview(preview)) => <PreviewDialog
        preview={preview}
        names={names}
        on.accept={edits.accept(preview); close()}
        on.close={close()}
      />
      some(:retirement(seen)) => <RetirementForm
        names={names}
        on.retire={edits.retire(seen, value); close()}
        on.close={close()}
      />
      some(:settings(seen)) => <Settings
        seen={seen}
        on.choose={close_or_preview(edits.save_settings(seen, value.names, value.setup))}
        on.close={close()}
      />
      some(:set_score(seen)) => <ScoreForm
        title="Set the score"
        before={seen.timeline().standing}
        initial={seen.timeline().standing.scoreline()}
        names={names}
        can_choose_server={seen.entries.is_empty()}
        on.save={edits.set_score(seen, value.line, value.swaps_server); close()}
        on.close={close()}
      />
      none => {}
    }
  </main>
}

// The children are the scoring controls, and the estimates go beside them or below.
view Courtside(
  current: Match,
  timeline: Timeline,
  odds: Odds,
  points: [Weighed],
  children: view(),
) {
  <div class="two-columns">
    children()
    <div class="column">
      <section class="panel">
        <h2>"Chance of winning"</h2>
        <Chances standing={timeline.standing} odds={odds} names={current.names}/>
        <Chart
          points={points}
          gaps={timeline.unseen_stretches()}
          numbered={[]}
          names={current.names}
        />
      </section>
      <Strengths strengths={current.strengths} names={current.names}/>
    </div>
    <shortcuts.Sheet class="keys" commands={keys.commands(current.names)}/>
  </div>
}

view LeftoverNotice(leftovers: [Entry]) {
  if not leftovers.is_empty() {
    <p class="alert warning">
      <span>"{left_over_text(leftovers)} after the match."</span>
      <button class="small" on.click={matches.show(:points)}>"Review"</button>
    </p>
  }
}
