import icons { Icon }
import widgets/toasts
import ../matches
import ../rules/correction { Correction }
import ../rules/scorecard { Preview, Scorecard }
import ../rules/tennis_match { Match }
import ./preview_dialog { PreviewDialog }
import ./scoring { Scoring }

fn warn_of_change() {
  toasts.show("The match changed in another tab, so nothing was corrected.", kind: :warning)
}

pub view MatchScreen(current: Match) {
  var preview: Preview? = none
  live timeline = current.card.timeline()
  live title = "{current.names.player} v {current.names.opponent}"

  fn correct(correction: Correction) {
    matches.change_open(it => @preview = it.card.correct(correction))
  }

  fn accept(shown: Preview) {
    matches.change_open(it => if not it.card.accept(shown) { warn_of_change() })
    @preview = none
  }

  fn undo() {
    if current.card.is_second_serve {
      matches.change_open(it => it.card.take_back_fault())
    } else {
      correct(:remove(current.card.points.size - 1))
    }
  }

  <title>"{@title} · Tennis Point by Point"</title>
  <main>
    <header>
      <a class="button ghost icon" href="?" aria-label="All matches">
        <Icon name={icons.arrow_left}/>
      </a>
      <hgroup>
        <h1 class="one-line">{@title}</h1>
        <p class="one-line">{current.card.setup.format.label()}</p>
      </hgroup>
    </header>
    <Scoring current={current} timeline={@timeline} on.correct={correct(value)} on.undo={undo()}/>
    if @preview is some(preview) {
      <PreviewDialog
        preview={preview}
        names={current.names}
        on.accept={accept(preview)}
        on.close={@preview = none}
      />
    }
  </main>
}
